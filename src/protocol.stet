// Reads requests from lines, and words the answers. README.md describes the protocol.
import ./answers { Cancellation, Notice, Refusal }
import ./glass { Coating, Dimensions, Glass, Name, PairId, Side, Window }
import ./line { Line, Progress }
import ./orders { Misfit }
import ./panes { Age }

pub type Role = washer | sealer

pub data Station { role: Role, name: Name }

pub type Request =
  | washed(label: Name, glass: Glass, age: Age)
  | pane(label: Name)
  | pull(label: Name)
  | move(label: Name, order: Name)
  | claim_pair
  | sealed(PairId)
  | release(PairId)
  | order(Window)
  | next
  | scrap(PairId)

pub type BadLine = unknown_command | bad_request(usage: Text)

table Verb   | word: Str | arguments: Str {
  washed     | "WASHED"  | " pane order WIDTHxHEIGHT outer|inner gap|away|uncoated age=MS"
  pane       | "PANE"    | " pane"
  pull       | "PULL"    | " pane"
  move       | "MOVE"    | " pane order"
  claim_pair | "CLAIM"   | ""
  sealed     | "SEALED"  | " pair"
  release    | "RELEASE" | " pair"
  order      | "ORDER"   | " order WIDTHxHEIGHT"
  next       | "NEXT"    | ""
  scrap      | "SCRAP"   | " pair"
}

// Reads a connection's first line.
pub fn parse_greeting(line: [u8]) -> Station? {
  ["HELLO", role, name] = (try line.utf8()).words().list() else return none
  Station { role: try Role.from_name(role), name: try Name.of(name) }
}

pub fn parse(line: [u8]) -> Request fails BadLine {
  // Only the washer knows when a pane was washed, so a report's age is always one that it gave.
  claim if succeeds and result is :washed(_, _, age) {
    line.utf8_lossy().words().list().last() is some(word)
      and word.strip_prefix("age=") is some(digits)
      and digits.parse_digits(10) is some(ms)
      and age == Duration.from_ms(ms)
  }

  text = line.utf8_lossy()
  words = text.words().list()
  first = words.first() else fail BadLine.unknown_command
  verb = Verb.all.first_where(each => each.word == first) else fail BadLine.unknown_command
  parse_arguments(verb, words[1..]) else fail BadLine.bad_request("{verb.word}{verb.arguments}")
}

fn parse_arguments(verb: Verb, arguments: [Str]) -> Request? {
  match verb {
    :washed => {
      [label, order, size, side, coating, age] = arguments else return none
      glass = Glass {
        window: try parse_window(order, size),
        side: try Side.from_name(side),
        coating: try Coating.from_name(coating),
      }

      :washed(try Name.of(label), glass, try parse_age(age))
    }
    :pane => :pane(try Name.of(try only_word(arguments)))
    :pull => :pull(try Name.of(try only_word(arguments)))
    :move => {
      [label, order] = arguments else return none
      :move(try Name.of(label), try Name.of(order))
    }
    :claim_pair => if arguments.is_empty() { :claim_pair } else { none }
    :sealed => :sealed(try only_word(arguments)?.parse_digits(10))
    :release => :release(try only_word(arguments)?.parse_digits(10))
    :order => if arguments is [order, size] { :order(try parse_window(order, size)) } else { none }
    :next => if arguments.is_empty() { :next } else { none }
    :scrap => :scrap(try only_word(arguments)?.parse_digits(10))
  }
}

fn parse_window(order: Str, size: Str) -> Window? {
  Window { order: try Name.of(order), size: try Dimensions.parse(size) }
}

fn parse_age(word: Str) -> Age? {
  digits = try word.strip_prefix("age=")
  Age.of(Duration.from_ms(try digits.parse_digits(10)))
}

fn only_word(words: [Str]) -> Str? {
  if words is [word] { word } else { none }
}

// ## Replies

// A sealer that has reconnected learns from this whether its claim still stands, and which canceled
// pairs it has to release. It may never have seen their numbers.
pub fn hello_reply(line: Line, station: Station) -> Text {
  var reply = "OK hello"
  if station.role is not :sealer { return reply }
  if line.held_by(station.name) is some(id) { reply.add(" pair={id}") }
  set_aside = line.set_aside_with(station.name).keys().sorted().map(id => "{id}")
  if not set_aside.is_empty() { reply.add(" set-aside={set_aside.join(",")}") }
  reply
}

pub fn pane_reply(line: Line, label: Name) -> Text {
  pane = line.panes.get(label) else return refusal_reply(:unknown_pane)
  place: Text = match pane.place {
    :waiting => "waiting"
    :paired(id) => "paired pair={id}"
    :set_aside(held) => "set-aside pair={held.pair}"
    :sealed(id, _) => "sealed pair={id}"
  }

  "OK {label} {place} ms={(pane.clean_until - line.now).ms()}"
}

pub fn claim_reply(line: Line, id: PairId) -> Text {
  require line.pairs.has(id)

  pair = line.pairs[id]
  "OK claimed pair={id} {window_text(pair.window)} "
    + "outer={pair.outer} inner={pair.inner} ms={(line.deadline(pair) - line.now).ms()}"
}

pub fn progress_reply(progress: Progress) -> Text {
  counts = "OK {window_text(progress.window)} sealed={progress.sealed} paired={progress.paired}"
  target = progress.target else return counts
  "{counts} quantity={target.quantity} "
    + "wash-outer={target.wash_outer} wash-inner={target.wash_inner}"
}

fn window_text(window: Window) -> Text { "order={window.order} size={window.size.text()}" }

pub fn refusal_reply(refusal: Refusal) -> Text {
  match refusal {
    :misfit(misfit) => "ERR {misfit_text(misfit)}"
    :unknown_pane => "ERR unknown-pane"
    :sealed => "ERR sealed"
    :suspect(id) => "ERR sealed suspect={id}"
    :claimed(id) => "ERR claimed pair={id}"
    :expired => "ERR expired"
    :needs_wash => "ERR needs-wash"
    :full => "ERR full"
    :disputed(washer) => "ERR disputed washer={washer}"
    :not_held => "ERR not-held"
    :not_sealed => "ERR not-sealed"
    :canceled(cancellation) => "ERR canceled {cancellation_text(cancellation)}"
  }
}

fn cancellation_text(cancellation: Cancellation) -> Text {
  "pair={cancellation.pair} pane={cancellation.pane} reason={cancellation.reason.name}"
}

fn misfit_text(misfit: Misfit) -> Text {
  match misfit {
    :unknown_order => "unknown-order"
    :wrong_size => "wrong-size"
    :wrong_coating(wanted, found) => {
      word = if misfit.is_wrong_facing() { "wrong-facing" } else { "wrong-coating" }
      "{word} wanted={wanted.name} found={found.name}"
    }
  }
}

// ## Notices

pub const ready_notice = "READY"

// Returns who is to be told, and what.
pub fn address(notice: Notice) -> (Station, Text) {
  match notice {
    :taken_off(washer, pane, reason) =>
      (Station { role: :washer, name: washer }, "REMOVED {pane} reason={reason.name}")
    :canceled(sealer, cancellation) =>
      (Station { role: :sealer, name: sealer }, "CANCELED {cancellation_text(cancellation)}")
    :suspect(sealer, id, pane) =>
      (Station { role: :sealer, name: sealer }, "SUSPECT pair={id} pane={pane}")
  }
}
