// Runs the built server at its largest: a full line with the longest names, panes moved on it,
// many sealers at once, every pane leaving in one step as a long orders file arrives, and then as
// many dwells remembered as there's room for. Before that, it floods a sealer that isn't reading
// with warnings.
import exec
import io
import ./stations { Client, label, server_command, start_server, stop_server }

const max_panes = 20_000
const max_off_line = 20_000
const batch_size = 200
const sealer_count = 100
const moved_pairs = 500
const other_orders = 300_000
const warning_count = 400_000  // These take twice the memory that a connection may use.
const header = "order,size,outer,inner\n"

fn fill_line(edit washer: Client, order: Str) {
  for first in 0..max_panes by batch_size {
    for n in first..first + batch_size {
      washer.send(
        "WASHED {label(n)} {order} 900x600 {if n < max_panes / 2 { "outer" } else { "inner" }} gap age=0"
      )
    }

    for n in first..first + batch_size {
      _ = washer.read("OK {label(n)} {if n < max_panes / 2 { "waiting" } else { "paired" }}")
    }
  }

  washer.send("WASHED extra {order} 900x600 outer gap age=0")
  _ = washer.read("ERR full")
}

// Moves both panes of each of the first pairs, which are then paired again in their new order.
fn move_pairs(edit washer: Client, order: Str) {
  pair_count = max_panes / 2
  for n in 0..moved_pairs {
    (outer, inner) = (label(n), label(pair_count + n))
    _ = washer.ask("MOVE {outer} {order}", "OK {outer} waiting ")
    _ = washer.ask("MOVE {inner} {order}", "OK {inner} paired pair={pair_count + n + 1} ")
  }
}

// Returns the id of each sealer's pair, after checking that no two were given the same pane.
fn claim_at_once(edit sealers: List<Client>, edit claimed_panes: Set<Text>) -> List<Text> {
  var ids = List<Text>()
  for sealer in sealers { sealer.send("CLAIM") }
  for edit sealer in sealers {
    reply = sealer.read("OK claimed pair=")
    [id, _, _, outer, inner, _] = reply.words().list() else panic("a bad claim: {reply}")
    if not (claimed_panes.add(outer) and claimed_panes.add(inner)) {
      panic("a pane is in two pairs")
    }

    ids.push(id)
  }

  ids
}

// Fills the rest of the room for dwells with refused panes. PULL shows which are remembered.
fn fill_off_line(edit washer: Client, order: Str, remembered: Int) {
  for n in remembered..=max_off_line {
    washer.send("WASHED refused{n} {order} 900x600 outer gap age=0")
    _ = washer.read("ERR unknown-order")
  }

  for pane in ["extra", label(max_panes - 1), "refused{max_off_line - 1}"] {
    washer.send("PULL {pane}")
    _ = washer.read("OK {pane} pulled")
  }

  washer.send("PULL refused{max_off_line}")
  _ = washer.read("ERR unknown-pane")
}

// A washer keeps contradicting a sealed pane, and its sealer reads nothing until that's over.
fn flood_stalled_sealer(order: Str) {
  var washer = Client("washer w"), sealer = Client("sealer s")
  for n, side in ["outer", "inner"] {
    washer.send("WASHED {label(n)} {order} 900x600 {side} gap age=0")
    _ = washer.read("OK {label(n)} ")
  }

  sealer.send("CLAIM\nSEALED 1")
  for reply in ["OK claimed pair=1 ", "OK sealed pair=1"] { _ = sealer.read(reply) }
  for _ in 0..warning_count by batch_size {
    washer.send(List.filled(batch_size, "WASHED {label(0)} A 9x6 outer gap age=0").join("\n"))
    for _ in 0..batch_size { _ = washer.read("ERR sealed suspect=1") }
  }

  for _ in 0..warning_count { _ = sealer.read("SUSPECT pair=1 pane={label(0)}") }
  sealer.send("CLAIM")
  _ = sealer.read("OK none")
}

fn main() {
  (order, rush_order) = ("A".repeat(64), "R".repeat(64))
  io.save("orders.csv", "{header}{order},900x600,gap,gap\n{rush_order},900x600,gap,gap\n")
  command = server_command("--orders orders.csv --dwell 1h")
  first_server = start_server(command)
  flood_stalled_sealer(order)
  stop_server(first_server)

  server = start_server(command)
  :started(rival) = exec.start(command, exec.Start {}) else panic("a second server didn't start")
  if Exec.wait(rival) is not :exited(1) { panic("a port that's in use should give exit code 1") }

  var washer = Client("washer w"), sealers = List<Client>(), claimed_panes = Set<Text>()
  for n in 0..sealer_count { sealers.push(Client("sealer s{n}")) }
  fill_line(edit washer, order)
  move_pairs(edit washer, rush_order)

  to_seal = claim_at_once(edit sealers, edit claimed_panes)
  for n, sealer in sealers { sealer.send("SEALED {to_seal[n]}") }
  for n, edit sealer in sealers { _ = sealer.read("OK sealed pair={to_seal[n]}") }

  to_cancel = claim_at_once(edit sealers, edit claimed_panes)
  io.save(
    "orders.csv",
    header + List.filled_by(other_orders, n => "{label(n)},9x6,gap,gap\n").join(""),
  )
  saved = Clock.monotonic()
  for n, edit sealer in sealers { _ = sealer.read("CANCELED pair={to_cancel[n]} ") }
  delay = Clock.monotonic() - saved
  if delay > 10s { panic("the sealers were told only after {delay}") }
  unsealed = max_panes - 2 * sealer_count
  for _ in 0..unsealed { _ = washer.read("REMOVED ") }
  fill_off_line(edit washer, order, unsealed + 1)  // One more pane found the line full.

  stop_server(server)
  _ = washer.read("BYE shutdown")
}
