// The state that all connections share. Each method is one step, which no other task interrupts.
// A panic in one would end the server, so this module and those it calls are proved to have none.
must only panic explicitly

import ./line { Line, Refusal }
import ./protocol { Request, Station }

pub shared port Shared = Hub { join, respond }

pub type Hub { line: Line }

pub fn Hub.new(take line: Line) -> Hub { Hub { line } }

pub fn Hub.join(edit self, station: Station) -> Text {
  @catch_up()
  protocol.hello_reply(@line, station)
}

fn Hub.catch_up(edit self) { @line.advance(Clock.monotonic()) }

pub fn Hub.respond(edit self, station: Station, request: Request) -> Text {
  // No request acts on a pane whose dwell ran out before it arrived.
  claim before Hub.carry_out(_, _, _) { Hub.catch_up returned _ }

  @catch_up()
  if not may_ask(station.role, request) { return "ERR not-allowed" }
  @carry_out(station, request) catch refusal { protocol.refusal_reply(refusal) }
}

fn may_ask(role: protocol.Role, request: Request) -> Bool {
  match request {
    :washed(_, _, _) => role is :washer
    :claim_pair | :sealed(_) | :release(_) => role is :sealer
    :pane(_) => true
  }
}

fn Hub.carry_out(edit self, station: Station, request: Request) -> Text fails Refusal {
  match request {
    :washed(label, glass, age) => {
      @line.report(label, glass, age)
      protocol.pane_reply(@line, label)
    }
    :pane(label) => protocol.pane_reply(@line, label)
    :claim_pair => {
      id = @line.claim_pair(station.name) else return "OK none"
      protocol.claim_reply(@line, id)
    }
    :sealed(id) => {
      @line.seal(id, station.name)
      "OK sealed pair={id}"
    }
    :release(id) => {
      @line.release(id, station.name)
      "OK released pair={id}"
    }
  }
}
