const header = "order,size,outer,inner\n"

fn pane(order: Name, size: Str, side: glass.Side, coating: Coating) -> Glass {
  Glass {
    window: Window { order, size: Dimensions.parse(size) else panic("a size") },
    side,
    coating,
  }
}

test "each size in an order has its own coatings" {
  orders = parse("{header}A, 900x600, gap, uncoated\r\nA,500x500,away,gap\n")
  expect orders.misfit(pane("A", "900x600", :outer, :gap)) is none
  expect orders.misfit(pane("A", "900x600", :inner, :uncoated)) is none
  expect orders.misfit(pane("A", "500x500", :outer, :gap)) == :wrong_coating(:away, :gap)
  expect orders.misfit(pane("A", "500x500", :inner, :away)) == :wrong_coating(:gap, :away)
  expect orders.misfit(pane("A", "600x900", :outer, :gap)) == :wrong_size
  expect orders.misfit(pane("B", "900x600", :outer, :gap)) == :unknown_order
}

test "a row is read by its headings, whatever their order" (window: Window, coatings: Coatings) {
  (outer, inner) = (coatings.outer.name, coatings.inner.name)
  size = "{window.size.width}x{window.size.height}"
  text = each(
    "{header}{window.order},{size},{outer},{inner}",
    "inner,outer,size,order\n{inner},{outer},{size},{window.order}",
  )
  expect parse(text).windows == Map.of_pairs([(window, coatings)])
}

// Taken as no orders, these would clear the line.
test "a file with no headings is refused" {
  expect parse(each("", "\n", "A,900x600,gap,gap\n", "order,size,outer\n")) fails _
}

expect parse(header).windows.is_empty()

test "a file with any bad row is refused" {
  row = each(
    "A,900x600,away,gap",
    "B,900,gap,gap",
    "B,0x600,gap,gap",
    "B,900x600x4,gap,gap",
    "B,900x600,up,gap",
    "B,900x600,gap,",
    "B,900x600,gap",
    "B 2,900x600,gap,gap",
  )
  expect parse("{header}A,900x600,gap,gap\n{row}\n") fails _
}

const counted_header = "order,size,outer,inner,quantity\n"

test "a row's quantity is read as it was written" (quantity: Quantity) {
  expect parse("{counted_header}A,9x6,gap,gap, {quantity}\n").quantities.values() == [quantity]
}

test "a quantity that's blank or absent sets no limit" {
  orders = parse(
    each(
      "{header}A,9x6,gap,gap\n",
      "{counted_header}A,9x6,gap,gap,\n",
      "{counted_header}A,9x6,gap,gap,  \r\n",
      "{counted_header}A,9x6,gap,gap,\"\"\n",
    )
  )
  expect orders.windows.size == 1 and orders.quantities.is_empty()
}

test "quantities go from 0 to 1,000,000, and keep the file's order" {
  orders = parse("{counted_header}B,9x6,gap,gap,1000000\nC,9x6,gap,gap,\nA,9x6,gap,gap,0\n")
  expect orders.quantities.map((window, quantity) => "{window.order}={quantity}")
    == ["B=1000000", "A=0"]
}

test "any other quantity makes the file malformed" {
  cell = each("-1", "2.5", "1000001", "5.0", "+5", "1e3", "1 0", "1,000", "all", "9".repeat(20))
  expect parse("{counted_header}A,9x6,gap,gap,{cell}\n") fails _
}

// Taken as blank, this would lift the row's limit.
expect parse("{counted_header}A,9x6,gap,gap\n") fails _

// Each bit of `capitals` is for one letter.
test "a known heading in any other case is refused by name" (capitals: u8) {
  headings: List<Text> = ["order", "size", "outer", "inner", "quantity"]
  for known in headings {
    var heading = ""
    for at, letter in known.bytes {
      heading.push(if (capitals >> at) % 2 == 1 { letter.upper_ascii() } else { letter })
    }

    if heading == known { continue }
    others = headings.filter(other => other != known).join(",")
    for line in [
      "{others},{heading}",
      "{others}, {heading}\t",
      "\u{feff}\"{heading}\",{others}",
      "\n{others},{known},{heading}",
    ] {
      expect complaint("{line}\n").contains(heading)
    }
  }
}

fn complaint(text: Str) -> Text {
  _ = parse(text) catch e { return "{e}" }
  ""
}

expect parse("order,size,outer,inner,qty,Note\nA,9x6,gap,gap,1,rush\n").quantities.is_empty()
