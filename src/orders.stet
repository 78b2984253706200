// The plant's order specifications, and whether a pane fits them.
import csv
import io
import settings
import ./glass { Coating, Dimensions, Glass, Name, Window }

// The coating that each of a window's panes has to have.
pub data Coatings { outer: Coating, inner: Coating }

// How many units of a window are wanted.
pub type Quantity = Int where 0 <= it <= 1_000_000

pub type Orders {
  pub readonly windows: Map<Window, Coatings> = Map(),
  // Only rows with one, in the file's order.
  pub readonly quantities: Map<Window, Quantity> = Map(),
  names: Set<Name> = Set(),
}
  claim every window, _ in @windows { @names.has(window.order) }
  claim every name in @names {
    any window, _ in @windows { window.order == name }
  }

pub fn Orders.new() -> Orders { Orders {} }

pub fn Orders.add(edit self, window: Window, coatings: Coatings, quantity: Quantity? = none) {
  @windows[window] = coatings
  if quantity is some(wanted) { @quantities[window] = wanted }
  @names.add(window.order)
}

// Why a pane can't be used for the order that it was reported for, or is to be moved to.
pub type Misfit = unknown_order | wrong_size | wrong_coating(wanted: Coating, found: Coating)

// Whether the pane would fit if it were turned round.
pub fn Misfit.is_wrong_facing(self) -> Bool {
  self is :wrong_coating(wanted, found) and wanted is not :uncoated and found is not :uncoated
}

// Whether the plant has asked for a pane like this one.
pub spec fn Orders.calls_for(self, pane: Glass) -> Bool {
  @windows.get(pane.window) is some(coatings)
    and (pane.side is not :outer or pane.coating == coatings.outer)
    and (pane.side is not :inner or pane.coating == coatings.inner)
}

pub spec fn Orders.wants_turned(self, pane: Glass) -> Bool {
  (pane.coating is :gap and @calls_for(Glass { ..pane, coating: :away }))
    or (pane.coating is :away and @calls_for(Glass { ..pane, coating: :gap }))
}

// A change of orders asks this of every pane while the stations wait, so it mustn't scan them.
pub fn Orders.misfit(self, pane: Glass) -> Misfit? {
  claim (result is none) == @calls_for(pane)

  // If the coating is all that's wrong, the reason says so, and names one that would do.
  claim (result is some(:wrong_coating(_, _)))
    == (@windows.has(pane.window) and not @calls_for(pane))
  claim if result is some(:wrong_coating(wanted, found)) {
    found == pane.coating and @calls_for(Glass { ..pane, coating: wanted })
  }

  // An order is called unknown only if the plant lists no size for it.
  claim (result is some(:unknown_order))
    == every window, _ in @windows { window.order != pane.window.order }

  coatings = @windows.get(pane.window) else return @why_unlisted(pane.window)
  wanted = match pane.side {
    :outer => coatings.outer
    :inner => coatings.inner
  }

  if pane.coating == wanted { none } else { :wrong_coating(wanted, pane.coating) }
}

// The reason to give for a window that has no row.
pub fn Orders.why_unlisted(self, window: Window) -> Misfit {
  if @names.has(window.order) { :wrong_size } else { :unknown_order }
}

// ## The orders file

data Row { order: Name, size: Text, outer: Coating, inner: Coating, quantity: Text? }
Row is csv.Csv

pub fn load(file: Path) -> Orders {
  parse(io.read(file).into_text() else fail settings.invalid("--orders", "it isn't UTF-8 text"))
}

pub fn parse(text: Str) -> Orders fails settings.Invalid {
  check_headings(text)
  options = csv.RecordOptions { allow_missing: ["quantity"], trim_cells: true }
  rows = csv.decode<Row>(text, ',', options) catch e { fail settings.invalid("--orders", "{e}") }

  var orders = Orders()
  for row in rows {
    size = Dimensions.parse(row.size)
      else fail settings.invalid("--orders", "{row.size} isn't a size such as 1200x800")
    window = Window { order: row.order, size }

    // A pane says only its order and size, so it couldn't tell two such rows apart.
    if orders.windows.has(window) {
      fail settings.invalid("--orders", "order {row.order} lists {row.size} twice")
    }

    quantity = row.quantity.map(cell => parse_quantity(cell))
    orders.add(window, Coatings { outer: row.outer, inner: row.inner }, quantity)
  }

  orders
}

// Taken for an unknown column, a heading such as `Quantity` would lift every limit.
fn check_headings(text: Str) fails settings.Invalid {
  var reader = csv.reader(text, ',')
  _ = reader.next() catch e { fail settings.invalid("--orders", "{e}") }
  known = csv.column_names<Row>()
  for cell in reader.row {
    heading = cell.trim()
    if not known.has(heading) and known.has(heading.lower_ascii()) {
      fail settings.invalid("--orders", "the heading {heading} has to be in lowercase")
    }
  }
}

fn parse_quantity(cell: Str) -> Quantity fails settings.Invalid {
  if cell.parse_digits(10) is some(number) and Quantity.of(number) is some(quantity) {
    return quantity
  }

  fail settings.invalid("--orders", "{cell} isn't a quantity from 0 to 1000000")
}
