// The stations that are connected, and what each has yet to be sent.
import tasks
import ./protocol { Station }

const output_added = tasks.Notify.new()
const max_repeat_bytes = 64 << 10  // Repeats wait for the next batch once one is this long.

// Names one connection of a station. It stops working if the station connects again.
pub data SessionId { station: Station, serial: Int }

// An outbox has each message once, in order, with how many times it's to be sent. So it needs no
// limit of its own. It can hold only one reply, since the next request isn't read until that's
// taken, one notice for each of the station's panes and pairs, and a READY. Only SUSPECT repeats.
data Session { serial: Int, outbox: Map<Text, Int> = Map(), wants_pair: Bool = false }

pub type Sessions { by_station: Map<Station, Session> = Map(), last_serial: Int = 0 }

pub fn Sessions.new() -> Sessions { Sessions {} }

// This is woken when the session has output, or has been replaced.
pub fn SessionId.news(self) -> tasks.Notify { output_added.derive(@serial) }

// A station's new connection replaces its old one, which may be dead without the server knowing.
pub fn Sessions.open(edit self, station: Station) -> SessionId {
  if @by_station.get(station) is some(earlier) { output_added.derive(earlier.serial).wake_all() }
  @last_serial += 1
  @by_station[station] = Session { serial: @last_serial }
  SessionId { station, serial: @last_serial }
}

pub fn Sessions.is_open(self, id: SessionId) -> Bool {
  @by_station.get(id.station)?.serial == id.serial
}

pub fn Sessions.close(edit self, id: SessionId) {
  if @is_open(id) { @by_station.swap_remove(id.station) }
}

// Whether the message is in the station's outbox, or else the station isn't connected.
pub spec fn Sessions.has_told(self, station: Station, message: Str) -> Bool {
  @by_station.get(station) is not some(session) or session.outbox.has(message)
}

// Whether all that `before` had to send is still here.
pub spec fn Sessions.keeps_output(self, before: Sessions) -> Bool {
  every station, session in @by_station {
    before.by_station.get(station) is some(earlier)
      and every message, _ in earlier.outbox { session.outbox.has(message) }
  }
}

// Does nothing if the station isn't connected.
pub fn Sessions.tell(edit self, station: Station, message: Str) {
  claim @has_told(station, message) and @keeps_output(old self)

  if edit @by_station.get(station) is some(session) { session.tell(message) }
}

fn Session.tell(edit self, message: Str) {
  @outbox.increment(message)
  output_added.derive(@serial).wake_all()
}

pub fn Sessions.has_news(self, id: SessionId) -> Bool {
  not @is_open(id) or not @by_station[id.station].outbox.is_empty()
}

// Returns none if the session has been replaced.
pub fn Sessions.take_output(edit self, id: SessionId) -> Text? {
  if not @is_open(id) { return none }
  @by_station[id.station].take_batch()
}

// A batch has every message at least once, so a flood of one warning holds up nothing else.
fn Session.take_batch(edit self) -> Text {
  var batch = ""
  for message, times in replace(edit @outbox, Map()) {
    for left in reverse 0..times {
      batch.add("{message}\n")
      if left > 0 and batch.size >= max_repeat_bytes {
        @outbox[message] = left
        break
      }
    }
  }

  batch
}

// ## Sealers that found no pair

pub fn Sessions.set_wants_pair(edit self, station: Station, wants_pair: Bool) {
  if edit @by_station.get(station) is some(session) { session.wants_pair = wants_pair }
}

pub fn Sessions.anyone_wants_pair(self) -> Bool { @by_station.any((_, each) => each.wants_pair) }

pub fn Sessions.announce_pair(edit self) {
  claim @keeps_output(old self)

  for _, edit session in @by_station {
    if replace(edit session.wants_pair, false) { session.tell(protocol.ready_notice) }
  }
}
