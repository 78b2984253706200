import system { FakeDisk }
import ./glass { Dimensions, Window }

with Fs, Disk, FileInfo, FileControl = FakeDisk.new()

const window = Window { order: "A", size: Dimensions { width: 9, height: 6 } }

// Seals and scraps with a log that's rewritten every few entries, and returns the ledger.
fn run_shift(unit_count: Int) -> Ledger {
  (opened, made) = open("data")
  var saver = opened, ledger = made
  if edit saver.log is some(log) { log.set_checkpoint_size(1) }
  first = ledger.highest_pair + 1
  saver.reserve(first + 5 * block_size, ledger)
  for id in first..first + unit_count {
    ledger.record(id, window, "s")
    saver.save(:sealed(id, window, "s"), ledger)
    if id % 3 == 0 and ledger.scrap(id - 1) { saver.save(:scrapped(id - 1), ledger) }
  }

  expect ledger.replay(:numbered(saver.reserved))
  ledger
}

test "rewriting the log loses no unit, scrapping or reserved number" {
  ledger = run_shift(each(0..40))
  Disk.restart(each(0..3))
  expect open("data").1 == ledger
}

test "a log with an entry that makes no sense isn't used" {
  record = each(bytes.encode(Entry.scrapped(1)), [0xff])
  {
    var log = wal.open_blocking("data", "ledger", _ => true)
    log.append(record)
  }

  Disk.restart(0)
  expect open("data") fails _
}
