// The proofs start from a Request, so these check that it says what the station sent.

test "a report is read just as it was written" (label: Name, pane: Glass, age_ms: u32) {
  size = pane.window.size
  text = "WASHED {label} {pane.window.order} {size.width}x{size.height} "
    + "{pane.side.name} {pane.coating.name}"
  expect parse("{text} age={age_ms}") == :washed(label, pane, Duration.from_ms(age_ms))
  expect parse(text) fails :bad_request(_)
}

test "the other requests are too" (label: Name, id: u32, window: Window) {
  expect parse("PANE {label}") == :pane(label)
  expect parse("PULL {label}") == :pull(label)
  expect parse("MOVE {label} {window.order}") == :move(label, window.order)
  expect parse("SEALED {id}") == :sealed(id)
  expect parse("RELEASE {id}") == :release(id)
  expect parse("SCRAP {id}") == :scrap(id)
  expect parse("ORDER {window.order} {window.size.width}x{window.size.height}") == :order(window)
}

test "a request with a doubtful word is refused, and not guessed at" {
  text = each(
    "WASHED p A 900x600 outer Gap age=0",
    "WASHED p A 900x600 outer gap away age=0",
    "WASHED p A 900x600 outer gap away",
    "WASHED p A 900x600 gap outer age=0",
    "WASHED p A 900x600 outer gap age=",
    "WASHED p A 900x600 outer gap age=1.5",
    "WASHED p A 900x600 outer gap age=5s",
    "WASHED p A 900x600 outer gap age=18446744073709551616",
    "WASHED p A 900x-600 outer gap age=0",
    "WASHED p A 18446744073709552516x600 outer gap age=0",
    "WASHED {"p".repeat(65)} A 900x600 outer gap age=0",
    "PULL a b",
    "MOVE",
    "MOVE p",
    "MOVE p A 900x600",
    "MOVE p! A",
    "MOVE p {"A".repeat(65)}",
    "SEALED",
    "SEALED 1 2",
    "SEALED 18446744073709551617",
    "RELEASE -1",
    "SCRAP",
    "SCRAP 1 2",
    "NEXT A",
    "ORDER A 900",
    "ORDER A 900x600 outer",
  )
  expect parse(text) fails :bad_request(_)
}
