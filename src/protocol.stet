// Reads requests from lines, and words the answers. README.md describes the protocol.
import ./glass { Coating, Dimensions, Glass, Name, Side, Window }
import ./orders { Misfit }

pub type Request = washed(label: Name, glass: Glass)

pub type BadLine = unknown_command | bad_request(usage: Text)

table Verb | usage: Str {
  washed   | "WASHED pane order WIDTHxHEIGHT outer|inner gap|away|uncoated"
}

pub fn parse(line: [u8]) -> Request fails BadLine {
  text = line.utf8_lossy()
  words = text.words().list()
  first = words.first() else fail BadLine.unknown_command
  verb = Verb.from_name(first.lower_ascii()) else fail BadLine.unknown_command
  parse_arguments(verb, words[1..]) else fail BadLine.bad_request(verb.usage)
}

fn parse_arguments(verb: Verb, arguments: [Str]) -> Request? {
  match verb {
    :washed => {
      [label, order, size, side, coating] = arguments else return none
      :washed(try Name.of(label), Glass {
        window: Window { order: try Name.of(order), size: try Dimensions.parse(size) },
        side: try Side.from_name(side),
        coating: try Coating.from_name(coating),
      })
    }
  }
}

pub fn misfit_text(misfit: Misfit) -> Text {
  match misfit {
    :unknown_order => "unknown-order"
    :wrong_size => "wrong-size"
    :wrong_coating(wanted, found) => {
      word = if wanted is :uncoated or found is :uncoated {
        "wrong-coating"
      } else {
        "wrong-facing"
      }

      "{word} wanted={wanted.name} found={found.name}"
    }
  }
}
