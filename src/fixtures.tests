// The stations, orders and reports that the tests have in common.
import ./glass { Name }
import ./protocol { Station }

pub const washers: List<Name> = ["w1", "w2"]
pub const sealers: List<Name> = ["s1", "s2"]

pub fn station_named(name: Name) -> Station {
  Station { role: if washers.has(name) { :washer } else { :sealer }, name }
}

pub const unlimited_a17 = "A17,1200x800,gap,uncoated,"

pub fn orders_csv(rows: Str) -> Text { "order,size,outer,inner,quantity\n{rows}\n" }

// The request that reports a pane, which is an outer one if its label begins with "o". Unless it's
// given another, it has the coating that A17 wants.
pub fn washed(label: Str, order: Str = "A17", coating: Str? = none, age: Duration = 0s) -> Text {
  (side, wanted) = if label.starts_with("o") { ("outer", "gap") } else { ("inner", "uncoated") }
  "WASHED {label} {order} 1200x800 {side} {coating else wanted} age={age.ms()}"
}
