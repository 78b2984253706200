import ./glass { Dimensions }

fn window_of(order: Name) -> Window { Window { order, size: Dimensions { width: 9, height: 6 } } }

test "a ledger is rebuilt from its entries, however many units are too old to list" (
  steps: List<(Bool, Bool, u8)>,
) {
  var ledger = Ledger(3)
  for at, (is_scrap, is_a, number) in steps {
    if not is_scrap {
      ledger.record(Int(number) * steps.size + at, window_of(if is_a { "A" } else { "B" }), "s")
    } else if ledger.sequence.get(number % 3) is some(id) {
      _ = ledger.scrap(id)
    }

    var rebuilt = Ledger(3)
    ledger.each_entry(entry => { expect rebuilt.replay(entry) })
    expect rebuilt == ledger
  }
}

test "an entry that can't follow the others is refused" {
  var ledger = Ledger()
  ledger.record(1, window_of("A"), "s")
  before = copy ledger
  entry = each(Entry.sealed(1, window_of("A"), "s"), :scrapped(2), :total(window_of("A"), 0))
  expect not ledger.replay(entry) and ledger == before
}
