// Runs the built server with one more pulled pane than it remembers, with the longest names, and
// then fills the line beside them.
import io
import ./stations { Client, label, server_command, start_server, stop_server }

const max_dirty = 20_000
const max_panes = 20_000

// Its age puts the wash before the server started.
fn old_report(n: Int) -> Text { "WASHED {label(n)} A 9x6 outer gap age=1800000" }

fn main() {
  io.save("orders.csv", "order,size,outer,inner\nA,9x6,gap,gap\n")
  server = start_server(server_command("--orders orders.csv --dwell 1h"))
  var washer = Client("washer w"), sealer = Client("sealer s")
  for n in 0..=max_dirty {
    _ = washer.ask(old_report(n), "OK {label(n)} waiting ")
    _ = sealer.ask("PULL {label(n)}", "OK {label(n)} pulled")
    _ = washer.read("REMOVED {label(n)} reason=pulled")
  }

  _ = washer.ask(old_report(0), "OK {label(0)} waiting ")
  for n in max_dirty + 1..max_dirty + max_panes {
    _ = washer.ask(old_report(n), "OK {label(n)} waiting ")
  }

  _ = washer.ask(old_report(max_dirty + max_panes), "ERR full")
  for n in 1..=max_dirty { _ = washer.ask(old_report(n), "ERR needs-wash") }
  stop_server(server)
}
