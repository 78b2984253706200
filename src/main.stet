// Pairs freshly washed panes for insulated windows. README.md describes the protocol.
import cli
import net
import tasks
import server/listener
import ./orders
import ./talk

data Options is cli.Cli {
  listen: net.Address,  // where stations connect
  orders: cli.File,     // the plant's orders, as CSV
}

// The exit code is 2 for a bad option or bad orders, and 1 for any other failure.
fn main() {
  options = cli.read<Options>("pane-line")
  plant_orders = orders.load(options.orders.path())
  address = options.listen
  has_listened = listener.serve(
    address.host,
    address.port,
    talk.options,
    port => Console.line("listening on {address.line_with_port(port)}"),
    connection => talk.handle_connection(edit connection, plant_orders),
    talk.send_goodbye,
  )
  if not has_listened { tasks.quit(1) }
}
