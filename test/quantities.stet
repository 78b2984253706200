// Runs the built server with --data and a full line of spare panes with the longest names. One
// change of quantity pairs them all, and after a kill no unit is lost and no number is reused.
import io
import ./stations { Client, kill_server, label, server_command, start_server, stop_server }

const pair_count = 10_000
const batch_size = 100
const sealer_count = 100

fn set_quantity(window: Str, quantity: Int) {
  io.save(
    "orders.csv",
    "order,size,outer,inner,quantity\n{window.replace(" ", ",")},gap,gap,{quantity}\n",
  )
}

fn fill_with_spares(edit washer: Client, window: Str) {
  for first in 0..pair_count by batch_size {
    for n in first..first + batch_size {
      washer.send("WASHED {label(2 * n)} {window} outer gap age=0")
      washer.send("WASHED {label(2 * n + 1)} {window} inner gap age=0")
    }

    for n in 2 * first..2 * (first + batch_size) { _ = washer.read("OK {label(n)} waiting") }
  }
}

fn main() {
  window = "{label(0)} 900x600"
  row = "OK order={label(0)} size=900x600"
  set_quantity(window, 0)
  command = server_command("--orders orders.csv --dwell 1h --data data")
  first_server = start_server(command)
  var washer = Client("washer w")
  var sealers = List.filled_by(sealer_count, n => Client("sealer s{n}"))
  fill_with_spares(edit washer, window)
  for edit sealer in sealers { _ = sealer.ask("CLAIM", "OK none") }

  set_quantity(window, 1_000_000)
  for edit sealer in sealers { _ = sealer.read("READY") }
  _ = washer.ask("NEXT", "{row} sealed=0 paired=10000 quantity=1000000 wash-outer=990000 ")
  _ = washer.ask(
    "PANE {label(2 * pair_count - 1)}",
    "OK {label(2 * pair_count - 1)} paired pair=10000 ",
  )

  for n, edit sealer in sealers { _ = sealer.ask("CLAIM", "OK claimed pair={n + 1} ") }
  for n, sealer in sealers { sealer.send("SEALED {n + 1}") }
  for n, edit sealer in sealers { _ = sealer.read("OK sealed pair={n + 1}") }
  _ = washer.ask("SCRAP 1", "OK scrapped pair=1")
  kill_server(first_server)

  server = start_server(command)
  washer = Client("washer w")
  _ = washer.ask("ORDER {window}", "{row} sealed={sealer_count - 1} paired=0 ")
  _ = washer.ask("WASHED o {window} outer gap age=0", "OK o waiting")
  reply = washer.ask("WASHED i {window} inner gap age=0", "OK i paired pair=")
  if not (reply.cut(' ').0.to_int() is some(id) and id > pair_count) {
    panic("a pair's number was used again: {reply}")
  }

  stop_server(server)
}
