// Reads requests from lines, and words the answers. README.md describes the protocol.
import ./glass { Coating, Dimensions, Glass, Name, Side, Window }
import ./line { Line, Refusal }
import ./orders { Misfit }

pub type Request = washed(label: Name, glass: Glass) | pane(label: Name)

pub type BadLine = unknown_command | bad_request(usage: Text)

table Verb | usage: Str {
  washed   | "WASHED pane order WIDTHxHEIGHT outer|inner gap|away|uncoated"
  pane     | "PANE pane"
}

pub fn parse(line: [u8]) -> Request fails BadLine {
  text = line.utf8_lossy()
  words = text.words().list()
  first = words.first() else fail BadLine.unknown_command
  verb = Verb.from_name(first.lower_ascii()) else fail BadLine.unknown_command
  parse_arguments(verb, words[1..]) else fail BadLine.bad_request(verb.usage)
}

fn parse_arguments(verb: Verb, arguments: [Str]) -> Request? {
  match verb {
    :washed => {
      [label, order, size, side, coating] = arguments else return none
      :washed(try Name.of(label), Glass {
        window: Window { order: try Name.of(order), size: try Dimensions.parse(size) },
        side: try Side.from_name(side),
        coating: try Coating.from_name(coating),
      })
    }
    :pane => :pane(try Name.of(try only_word(arguments)))
  }
}

fn only_word(words: [Str]) -> Str? {
  if words is [word] { word } else { none }
}

// ## Replies

pub fn pane_reply(line: Line, label: Name, now: MonotonicTime) -> Text {
  pane = line.panes.get(label) else return "ERR unknown-pane"
  place: Text = match pane.place {
    :waiting => "waiting"
    :paired(id) => "paired pair={id}"
  }

  "OK {label} {place} ms={(pane.clean_until - now).ms()}"
}

pub fn refusal_reply(refusal: Refusal) -> Text {
  match refusal {
    :misfit(misfit) => "ERR {misfit_text(misfit)}"
    :duplicate => "ERR duplicate"
    :full => "ERR full"
  }
}

fn misfit_text(misfit: Misfit) -> Text {
  match misfit {
    :unknown_order => "unknown-order"
    :wrong_size => "wrong-size"
    :wrong_coating(wanted, found) => {
      word = if wanted is :uncoated or found is :uncoated {
        "wrong-coating"
      } else {
        "wrong-facing"
      }

      "{word} wanted={wanted.name} found={found.name}"
    }
  }
}
