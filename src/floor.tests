// Drives a hub as its stations would, with no network. No time passes unless a test sleeps, so each
// `ms=` is exact. No watcher runs either, so the hub has to notice an expiry by itself.
import ./fixtures { orders_csv, sealers, station_named, unlimited_a17, washed, washers }
import ./glass { Name }
import ./hub { Hub }
import ./line { Line, Settings }
import ./orders
import ./protocol
import ./sessions { SessionId }

pub data Floor { hub: Hub, connected: Map<Name, SessionId> = Map() }

// Makes a hub, and connects washers w1 and w2, and sealers s1 and s2.
pub fn Floor.new(settings: Settings = Settings { dwell: 10m }, rows: Str = unlimited_a17) -> Floor {
  var floor = Floor { hub: Hub(Line(settings, orders.parse(orders_csv(rows)), Clock.monotonic())) }
  for name in washers + sealers { expect floor.connect(name) == "OK hello" }
  floor
}

// Replaces any connection that the station has, and returns the reply to its HELLO.
pub fn Floor.connect(edit self, name: Name) -> ignorable Text {
  @connected[name] = @hub.join(station_named(name))
  @receive(name)
}

pub fn Floor.disconnect(edit self, name: Name) {
  if @connected.swap_remove(name) is some(id) { @hub.leave(id) }
}

pub fn Floor.change_orders(edit self, rows: Str) { @hub.set_orders(orders.parse(orders_csv(rows))) }

// Returns all that the station has been sent since it last looked.
pub fn Floor.receive(edit self, name: Name) -> Text {
  output = @hub.take_output(@connected[name]) else panic("the session was replaced")
  if output.is_empty() { return "" }
  output.strip_suffix("\n") else panic("the last line has no ending")
}

// Returns the reply, after any notices that the request causes for its own station. Earlier ones
// are dropped.
pub fn Floor.ask(edit self, name: Name, request: Str) -> Text {
  _ = @receive(name)
  @hub.respond(@connected[name], protocol.parse(request))
  @receive(name)
}

// Sends the request that `washed` builds.
pub fn Floor.report(
  edit self,
  label: Str,
  washer: Name = "w1",
  order: Str = "A17",
  coating: Str? = none,
  age: Duration = 0s,
) -> Text {
  @ask(washer, washed(label, order, coating, age))
}

pub fn Floor.counts(edit self, order: Str) -> Text {
  @ask("w1", "ORDER {order} 1200x800").trim_prefix("OK order={order} size=1200x800 ")
}
