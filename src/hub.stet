// The state that all connections share. Each method is one step, which no other task interrupts.
import tasks
import ./answers { Notice, Refusal }
import ./line { Line }
import ./orders { Orders }
import ./protocol { Request, Station }
import ./saving { Saver }
import ./sessions { SessionId, Sessions }

const pane_reported = tasks.Notify.new()

pub shared port Shared = Hub {
  join,
  leave,
  respond,
  has_news,
  take_output,
  catch_up,
  next_due,
  set_orders,
}

pub type Hub { line: Line, saver: Saver, sessions: Sessions = Sessions() }
  claim @line.is_settled()

  // Only a request acts for a station, so neither a new nor a dropped connection frees a claim.
  claim every method except [respond, carry_out] {
    Line.report never called
      and Line.pull never called
      and Line.move never called
      and Line.claim_pair never called
      and Line.seal never called
      and Line.release never called
      and Line.scrap never called
  }

  // Nothing leaves an outbox by a way that doesn't save the pair numbers first.
  claim every method except [take_output] { Sessions.take_output never called }

  // The line's time comes only from the clock.
  claim every method {
    before Line.advance(_, now, _) { last Clock.monotonic returned now_read and now == now_read }
  }
  claim every method except [respond, carry_out, catch_up, set_orders, join] {
    identical(@line, old @line)
  }

pub fn Hub.new(take line: Line, take saver: Saver = Saver()) -> Hub {
  proved require line.is_settled()

  Hub { line, saver }
}

// Acts as soon as a dwell runs out or a pair is late, until it's canceled. Safety doesn't depend on
// it, since each request catches up by itself.
pub fn watch_dwells() {
  while not tasks.is_canceled() {
    Shared.catch_up()
    due = Shared.next_due()
    _ = pane_reported.wait_until(due - Clock.monotonic(), () => Shared.next_due() < due)
  }
}

pub fn Hub.next_due(self) -> MonotonicTime { @line.next_due() }

pub fn Hub.catch_up(edit self) {
  claim after Clock.monotonic() returned now { @line.now >= now }

  // It does read the clock, and doesn't run ahead of it, which would waste clean glass.
  claim any Clock.monotonic() returned now { @line.now == max(old @line.now, now) }
  claim every label, pane in old @line.panes {
    if pane.place is :sealed(_, _) and @line.now < pane.clean_until {
      @line.panes.get(label) == pane
    }
  }

  var notices = List<Notice>()
  @line.advance(Clock.monotonic(), edit notices)
  @publish(notices)
}

pub fn Hub.set_orders(edit self, take orders: Orders) {
  claim identical(@line.orders, old orders)

  @catch_up()
  var notices = List<Notice>()
  @line.set_orders(orders, edit notices)
  @publish(notices)
}

// Tells the stations what a change to the line means for them.
fn Hub.publish(edit self, notices: [Notice]) {
  claim every notice in notices { @has_published(notice) }

  for at, notice in notices {
    invariant every earlier in notices[..at] { @has_published(earlier) }

    (station, message) = protocol.address(notice)
    @sessions.tell(station, message)
  }

  if @sessions.anyone_wants_pair() and @line.most_urgent_pair() is not none {
    @sessions.announce_pair()
  }
}

spec fn Hub.has_published(self, notice: Notice) -> Bool {
  (station, message) = protocol.address(notice)
  @sessions.has_told(station, message)
}

// ## Connections

pub fn Hub.join(edit self, station: Station) -> SessionId {
  @catch_up()
  id = @sessions.open(station)
  @sessions.tell(station, protocol.hello_reply(@line, station))
  id
}

// The station's panes and its claim stay as they are, since the glass hasn't moved.
pub fn Hub.leave(edit self, id: SessionId) { @sessions.close(id) }

pub fn Hub.has_news(self, id: SessionId) -> Bool { @sessions.has_news(id) }

// Whatever a station hears of the line comes through here.
pub fn Hub.take_output(edit self, id: SessionId) -> Text? {
  claim @saver.reserved >= @line.last_pair_id

  @saver.reserve(@line.last_pair_id, @line.ledger)
  @sessions.take_output(id)
}

// ## Requests

// The reply goes in the outbox, after any notices that the request causes.
pub fn Hub.respond(edit self, id: SessionId, request: Request) {
  // No request acts on a pane whose dwell ran out before it arrived.
  claim before Hub.carry_out(_, _, _, _) { Hub.catch_up returned _ }

  // The line is asked just what the station asked, in its own name, and only if that's its job.
  claim before Line.report(_, label, glass, age, name, _) {
    request == :washed(label, glass, age) and id.station == Station { role: :washer, name }
  }

  claim before Line.pull(_, label, _) { request == :pull(label) }
  claim before Line.move(_, label, order) { request == :move(label, order) }
  claim before Line.scrap(_, pair) { request == :scrap(pair) }
  claim before Line.claim_pair(_, name) {
    request == :claim_pair and id.station == Station { role: :sealer, name }
  }

  claim before Line.seal(_, pair, name) {
    request == :sealed(pair) and id.station == Station { role: :sealer, name }
  }

  claim before Line.release(_, pair, name) {
    request == :release(pair) and id.station == Station { role: :sealer, name }
  }

  // If a washer contradicts a sealed pane, both it and the unit's sealer are told which unit.
  claim if request is :washed(label, glass, _)
      and id.station.role is :washer
      and (old @sessions).is_open(id)
      and (old @line).panes.get(label) is some(pane)
      and pane.place is :sealed(pair, name)
      and not pane.agrees_with(glass)
      and @line.now < pane.clean_until {
    @sessions.has_told(id.station, "ERR sealed suspect={pair}")
      and @sessions.has_told(Station { role: :sealer, name }, "SUSPECT pair={pair} pane={label}")
  }

  if not @sessions.is_open(id) { return }
  if not may_ask(id.station.role, request) { return @sessions.tell(id.station, "ERR not-allowed") }
  @catch_up()
  var notices = List<Notice>()
  reply = @carry_out(id.station, request, edit notices) catch refusal {
    protocol.refusal_reply(refusal)
  }

  @publish(notices)
  @sessions.tell(id.station, reply)
}

fn may_ask(role: protocol.Role, request: Request) -> Bool {
  match request {
    :washed(_, _, _) => role is :washer
    :claim_pair | :sealed(_) | :release(_) => role is :sealer
    :pane(_) | :pull(_) | :move(_, _) | :order(_) | :next | :scrap(_) => true
  }
}

fn Hub.carry_out(edit self, station: Station, request: Request, edit notices: List<Notice>) -> Text
    fails Refusal {
  // A request is answered as done only if the line accepted it.
  claim if succeeds {
    match request {
      :washed(_, _, _) => Line.report returned _
      :pull(_) => Line.pull returned _
      :move(_, _) => Line.move returned _
      :sealed(_) => Line.seal returned _
      :release(_) => Line.release returned _
      :scrap(_) => Line.scrap returned _
      :claim_pair => Line.claim_pair returned _
      :pane(_) | :order(_) | :next => true
    }
  }

  // And only once what it changed in the ledger is saved.
  claim after Line.seal(_, _, _) returned some(entry) { Saver.save(_, entry, _) returned _ }
  claim after Line.scrap(_, _) returned some(entry) { Saver.save(_, entry, _) returned _ }

  // This is what `respond` needs for its claim about suspect units.
  claim @line.now == old @line.now
  claim if request is :washed(label, glass, _)
      and (old @line).panes.get(label) is some(pane)
      and pane.place is :sealed(pair, name)
      and not pane.agrees_with(glass) {
    fails Refusal.suspect(pair) and notices.has(Notice.suspect(name, pair, label))
  }

  match request {
    :washed(label, glass, age) => {
      @line.report(label, glass, age, station.name, edit notices)
      pane_reported.wake_all()
      protocol.pane_reply(@line, label)
    }
    :pane(label) => protocol.pane_reply(@line, label)
    :pull(label) => {
      @line.pull(label, edit notices)
      "OK {label} pulled"
    }
    :move(label, order) => {
      @line.move(label, order)
      protocol.pane_reply(@line, label)
    }
    :claim_pair => {
      claimed = @line.claim_pair(station.name)
      @sessions.set_wants_pair(station, claimed is none)
      protocol.claim_reply(@line, claimed else return "OK none")
    }
    :sealed(id) => {
      if @line.seal(id, station.name) is some(entry) { @saver.save(entry, @line.ledger) }
      "OK sealed pair={id}"
    }
    :release(id) => {
      @line.release(id, station.name)
      "OK released pair={id}"
    }
    :scrap(id) => {
      if @line.scrap(id) is some(entry) { @saver.save(entry, @line.ledger) }
      "OK scrapped pair={id}"
    }
    :order(window) => protocol.progress_reply(@line.progress(window))
    :next => protocol.progress_reply(@line.progress(@line.next_to_wash() else return "OK none"))
  }
}
