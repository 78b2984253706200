// Keeps the ledger and the pair numbers in the folder that --data names.
import bytes
import error
import tasks
import server/wal
import ./glass { PairId }
import ./ledger { Entry, Ledger }

// Numbers are saved in blocks, so that making a pair seldom has to wait for the disk.
const block_size = 1_000

// Each entry is synced before any other task runs, so no station can hear of a change that a crash
// could undo. Without a log, nothing is saved.
pub type Saver { log: wal.BlockingLog? = none, pub readonly reserved: PairId = 0 }
  claim every method { (@log is none) == (old @log is none) }
  claim every method except [reserve] { @reserved == old @reserved }

pub fn Saver.new() -> Saver { Saver {} }

// Locks the folder for this process, and returns what earlier runs saved in it.
pub fn open(folder: Path) -> (Saver, Ledger) {
  var ledger = Ledger()
  log = wal.open_blocking(folder, "ledger", record => {
    bytes.try_decode<Entry>(record) is some(entry) and ledger.replay(entry)
  }) catch e {
    fail error.other("can't use --data: {e}")
  }

  if not log.is_ok() { fail error.other("can't use --data: the disk has no room") }

  // This also shows that the folder can be written, before any station relies on it.
  var saver = Saver { log }
  saver.reserve(ledger.highest_pair, ledger)
  (saver, ledger)
}

// Makes sure that no later run uses a number up to `id`, or the next one.
pub fn Saver.reserve(edit self, id: PairId, ledger: Ledger) {
  claim @reserved >= max(id, old @reserved)
  claim @reserved == old @reserved or Saver.save(_, :numbered(@reserved), _) returned _

  if id < @reserved { return }
  @reserved = id.checked_add(block_size) else panic("the pair numbers have run out")
  @save(:numbered(@reserved), ledger)
}

// Returns once the entry is on the disk, or else ends the process. The ledger has to include the
// entry already, since it may take the place of the log so far.
pub fn Saver.save(edit self, entry: Entry, ledger: Ledger) {
  claim @log is none or wal.BlockingLog.append returned _
  claim before wal.BlockingLog.append(_, record) { bytes.try_decode<Entry>(record) == entry }

  edit log = @log else return
  log.append(bytes.encode(entry)) catch e {
    Log.line("can't save to --data: {e}")
    tasks.quit(1)
  }

  log.checkpoint_if_due(put => {
    ledger.each_entry(each => put(bytes.encode(each)))
    put(bytes.encode(Entry.numbered(@reserved)))
  })
}
