// Pairs freshly washed panes for insulated windows. README.md describes the protocol.

// A panic in the shared state would end the server. Here, this covers every module.
must only panic explicitly

import cli
import net
import settings
import tasks
import server/listener
import ./hub { Hub, Shared }
import ./ledger { Ledger }
import ./line { Line }
import ./orders
import ./saving { Saver }
import ./talk

data Options is cli.Cli {
  listen: net.Address,       // where stations connect
  orders: cli.File,          // the plant's orders, as CSV
  dwell: Duration,           // how long washed glass stays clean, such as 10m
  seal_time: Duration = 0s,  // how long a sealer needs, so that it gets no pair with less left
  data: cli.File?,           // a folder that keeps the counts across restarts
}

// The exit code is 2 for a bad option or bad orders, and 1 for any other failure.
fn main() {
  options = cli.read<Options>("pane-line")
  if not (0s <= options.seal_time < options.dwell) {
    fail cli.invalid(
      "pane-line",
      "--dwell has to be more than --seal-time, which can't be negative",
    )
  }

  timing = line.Settings { dwell: options.dwell, seal_time: options.seal_time }
  plant_orders = orders.load(options.orders.path())
  (saver, made) = if options.data is some(folder) {
    saving.open(folder.path())
  } else {
    (Saver(), Ledger())
  }

  empty_line = Line(timing, plant_orders, Clock.monotonic(), made)
  with Shared = Hub(empty_line, saver) { serve(options.listen, options.orders.path()) }
}

fn serve(address: net.Address, orders_file: Path) {
  has_listened = listener.serve(
    address.host,
    address.port,
    talk.options,
    port => Console.line("listening on {address.line_with_port(port)}"),
    connection => talk.handle_connection(edit connection),
    talk.send_goodbye,
    background: () => {
      _ = tasks.all(hub.watch_dwells, () => watch_orders(orders_file))
    },
  )
  if not has_listened { tasks.quit(1) }
}

// If the file turns bad, that's logged and the last good orders stay in force.
fn watch_orders(file: Path) {
  settings.on_reload([file], 1s, _ => orders.load(file), latest => Shared.set_orders(latest))
}
