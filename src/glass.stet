// The words that orders, panes, pairs and messages are described in.

// What an order, a pane or a station is called. It's one word, so a message can always hold it.
pub type Name = Text where is_name(it)

fn is_name(text: Str) -> Bool {
  1 <= text.size <= 64
    and text.bytes.all(c => c is 'a'..='z' | 'A'..='Z' | '0'..='9' | '-' | '_' | '.' | '/')
}

pub type PairId = Int  // These count from 1.

pub type Millimeters = Int where it >= 1

pub data Dimensions { width: Millimeters, height: Millimeters }

// Reads a size such as "1200x800".
pub fn Dimensions.parse(text: Str) -> Dimensions? {
  (width, height) = text.cut('x')
  Dimensions { width: try parse_millimeters(width), height: try parse_millimeters(try height) }
}

fn parse_millimeters(text: Str) -> Millimeters? { Millimeters.of(try text.parse_digits(10)) }

pub fn Dimensions.text(self) -> Text { "{@width}x{@height}" }

pub type Side = outer | inner

// A coating faces the gap between the panes, or away from it.
pub type Coating = gap | away | uncoated

// One size of window in one order. Only panes for the same window can be paired.
pub data Window { order: Name, size: Dimensions }

// A pane, as its washer describes it.
pub data Glass { window: Window, side: Side, coating: Coating }

pub spec fn Glass.with_order(self, order: Name) -> Glass {
  Glass { window: Window { order, size: @window.size }, side: @side, coating: @coating }
}
