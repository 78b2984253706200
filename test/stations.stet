// What the scripts use to run the built server, and to act as its stations.
import exec
import net
import settings

fn server_port() -> net.Port { settings.port("PORT") else panic("PORT isn't set") }

pub type Client { socket: net.Conn, received: List<u8> = [] }

pub fn Client.new(station: Str) -> Client {
  var client = Client { socket: net.connect("127.0.0.1", server_port()) }
  client.send("HELLO {station}")
  _ = client.read("OK hello")
  client
}

pub fn Client.send(self, line: Str) { @socket.add("{line}\n".bytes) }

// Returns the rest of the next line, which has to begin with `prefix`.
pub fn Client.read(edit self, prefix: Str) -> Text {
  loop {
    if @received.find('\n') is some(end) {
      line = @received[..end].utf8_lossy()
      @received.remove_range(0, end + 1)
      return line.strip_prefix(prefix) else panic("expected {prefix}, but got {line}")
    }

    @received.extend(@socket.next() else panic("the server hung up"))
  }
}

pub fn Client.ask(edit self, request: Str, prefix: Str) -> Text {
  @send(request)
  @read(prefix)
}

pub fn label(n: Int) -> Text { n.zero_pad(64) }

// The command that runs the built server, with these flags after its address.
pub fn server_command(flags: Str) -> exec.Command {
  program = Env.get("PROGRAM") else panic("PROGRAM isn't set")
  arguments = "--listen 127.0.0.1:{server_port()} {flags}"
  exec.any_program(program, arguments.words().map(word => "{word}"))
}

pub fn start_server(command: exec.Command) -> exec.Child {
  :started(server) = exec.start(command, exec.Start { output: :pipe, error: :inherit })
    else panic("the server didn't start")
  if Exec.stream(server, :output)?.next() is none { panic("the server didn't start") }
  server
}

pub fn stop_server(take server: exec.Child) {
  if exec.stop(server, :term, 10s) is not :exited(0) { panic("the server didn't stop cleanly") }
}

pub fn kill_server(take server: exec.Child) {
  if exec.stop(server, :kill, 10s) is :exited(_) { panic("the server had already exited") }
}
