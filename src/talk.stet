// Handles one station's connection.
import net
import tasks
import server/listener
import ./hub { Shared }
import ./protocol

const max_line_size = 512

pub const options: listener.Options = listener.Options {
  files_per_connection: 0,
  shutdown_timeout: 4s,
  limits: tasks.Limits { cpu: :per_slice(10s), memory: 1 << 20 },
}

pub fn handle_connection(edit connection: listener.Connection) {
  connection.mark_idle()
  greeting = connection.read_line(max_line_size)
  station = protocol.parse_greeting(greeting) else return connection.send("BYE say-hello\n")
  connection.send("{Shared.join(station)}\n")
  connection.idle_timeout = forever  // A station may be quiet. TCP keepalive drops a dead one.
  loop {
    connection.mark_idle()
    line = connection.read_line(max_line_size)
    request = protocol.parse(line) catch e {
      match e {
        // The client may be speaking another protocol, so its later lines mustn't run as commands.
        :unknown_command => return connection.send("BYE unknown-command\n")
        :bad_request(usage) => connection.send("ERR bad-request {usage}\n")
      }

      continue
    }

    connection.send("{Shared.respond(station, request)}\n")
  }
}

pub fn send_goodbye(socket: net.Conn, reason: listener.EndReason) {
  word = match reason {
    :full => "full"
    :draining => "shutdown"
    :idle => "idle"
    :too_long => "line-too-long"
    :stopped(_) | :closed | :aborted => return
  }

  _ = Net.write(socket, "BYE {word}\n")
}
