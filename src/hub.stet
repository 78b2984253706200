// The state that all connections share. Each method is one step, which no other task interrupts.
// A panic in one would end the server, so this module and those it calls are proved to have none.
must only panic explicitly

import ./line { Line, Refusal }
import ./protocol { Request }

pub shared port Shared = Hub { respond }

pub type Hub { line: Line }

pub fn Hub.new(take line: Line) -> Hub { Hub { line } }

pub fn Hub.respond(edit self, request: Request) -> Text {
  @carry_out(request, Clock.monotonic()) catch refusal { protocol.refusal_reply(refusal) }
}

fn Hub.carry_out(edit self, request: Request, now: MonotonicTime) -> Text fails Refusal {
  match request {
    :washed(label, glass) => {
      @line.report(label, glass, now)
      protocol.pane_reply(@line, label, now)
    }
    :pane(label) => protocol.pane_reply(@line, label, now)
  }
}
