test "a request from a connection that has just been replaced does nothing" {
  plant_orders = orders.parse("order,size,outer,inner\nA,900x600,gap,gap\n")
  var hub = Hub(Line(line.Settings { dwell: 60s }, plant_orders, Clock.monotonic()))
  washer = Station { role: :washer, name: "w" }
  (first, second) = (hub.join(washer), hub.join(washer))
  hub.respond(first, protocol.parse("WASHED p A 900x600 outer gap"))
  hub.leave(first)
  expect hub.line.panes.is_empty()
  expect hub.take_output(first) is none
  expect hub.take_output(second) == "OK hello\n"
}
