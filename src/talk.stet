// Handles one station's connection.
import net
import tasks
import server/listener
import ./hub { Shared }
import ./protocol
import ./sessions { SessionId }

const max_line_size = 512

// The memory limit has room for a notice about every pane on a full line.
pub const options: listener.Options = listener.Options {
  files_per_connection: 0,
  max_connections: 1_000,
  read_timeout: 60s,
  shutdown_timeout: 4s,
  limits: tasks.Limits { cpu: :per_slice(10s), memory: 16 << 20 },
}

// However the connection ends, this is dropped, and that closes its session.
unique type Connected { id: SessionId } cleanup Shared.leave(id)

pub fn handle_connection(edit connection: listener.Connection) {
  // A request is carried out just as it was read, so a malformed one isn't carried out at all.
  claim before Shared.respond(_, request) {
    last protocol.parse returned parsed and parsed == request
  }

  connection.mark_idle()
  greeting = connection.read_line(max_line_size)
  station = protocol.parse_greeting(greeting) else return connection.send("BYE say-hello\n")
  session = Connected { id: Shared.join(station) }
  connection.idle_timeout = forever  // A station may only listen. TCP keepalive drops a dead one.
  loop {
    output = Shared.take_output(session.id) else return connection.send("BYE replaced\n")
    connection.send(output)
    connection.mark_idle()
    line = connection.read_line_or(
      max_line_size,
      session.id.news(),
      () => Shared.has_news(session.id),
    ) else continue
    request = protocol.parse(line) catch e {
      match e {
        // The client may be speaking another protocol, so its later lines mustn't run as commands.
        :unknown_command => return connection.send("BYE unknown-command\n")
        :bad_request(usage) => connection.send("ERR bad-request {usage}\n")
      }

      continue
    }

    Shared.respond(session.id, request)
  }
}

pub fn send_goodbye(socket: net.Conn, reason: listener.EndReason) {
  word = match reason {
    :full => "full"
    :draining => "shutdown"
    :idle => "idle"
    :too_long => "line-too-long"
    :stopped(_) | :closed | :aborted => return
  }

  _ = Net.write(socket, "BYE {word}\n")
}
