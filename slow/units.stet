// Seals more units than can be scrapped, each for its own row and with the longest names, so that
// the log is rewritten at its largest. Then it kills the server, and checks what's remembered.
// Each unit waits for the disk, so this can take minutes. README.md says how to run it.
import io
import /test/stations { Client, kill_server, label, server_command, start_server, stop_server }

const max_units = 100_000
const max_endings = 10_000
const unit_count = max_units + 1

fn main() {
  rows = List.filled_by(unit_count, n => "{label(n + 1)},9x6,gap,gap,1\n")
  io.make_folders("tmp")
  io.save("tmp/units.csv", "order,size,outer,inner,quantity\n{rows.join("")}")
  io.remove_tree("tmp/units")

  // The dwell is short, since sealed panes take room on the line until it ends.
  command = server_command("--orders tmp/units.csv --dwell 1s --data tmp/units")
  first_server = start_server(command)
  var washer = Client("washer w"), sealer = Client("sealer {label(0)}")
  for id in 1..=unit_count {
    for side in ["outer", "inner"] {
      _ = washer.ask("WASHED {side}{id} {label(id)} 9x6 {side} gap age=0", "OK {side}{id} ")
    }

    _ = sealer.ask("CLAIM", "OK claimed pair={id} ")
    _ = sealer.ask("SEALED {id}", "OK sealed pair={id}")
  }

  kill_server(first_server)
  server = start_server(command)
  sealer = Client("sealer {label(0)}")
  _ = sealer.ask("NEXT", "OK none")
  _ = sealer.ask("SEALED {unit_count - max_endings}", "ERR not-held")
  _ = sealer.ask("SEALED {unit_count - max_endings + 1}", "OK sealed ")
  _ = sealer.ask("SCRAP 1", "ERR not-sealed")
  _ = sealer.ask("SCRAP 2", "OK scrapped pair=2")
  _ = sealer.ask("NEXT", "OK order={label(2)} size=9x6 sealed=0 paired=0 quantity=1 ")
  stop_server(server)
}
