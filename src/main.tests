// These tests run the real main on a simulated network and clock.
import server/scenarios { checkpoint, send_sigterm, write_bytes }

with scenarios

const orders_csv = "order,size,outer,inner\nA,900x600,gap,uncoated\nB,900x600,away,gap\n"

fn with_server(scenario: fn()) {
  scenarios.run(
    main,
    settings: ["--listen", "127.0.0.1:8090", "--orders", "orders.csv"],
    files: [("orders.csv", orders_csv)],
    scenario,
  )
}

// Sends a line on the named connection, which stays open, and returns the lines that come back.
fn send(connection: Str, line: Str) -> Text {
  write_bytes(connection, "{line}\n", 1s).bytes().utf8_lossy().trim_end()
}

// Returns the lines that have arrived unasked, or that do within a second.
fn receive(connection: Str) -> Text {
  write_bytes(connection, "", 1s).bytes().utf8_lossy().trim_end()
}

test "a washer is told why a pane doesn't fit its order" {
  with_server(() => {
    for (pane, reason) in [
      ("A 900x600 outer away", "wrong-facing wanted=gap found=away"),
      ("B 900x600 outer gap", "wrong-facing wanted=away found=gap"),
      ("B 900x600 inner away", "wrong-facing wanted=gap found=away"),
      ("A 900x600 outer uncoated", "wrong-coating wanted=gap found=uncoated"),
      ("A 900x600 inner gap", "wrong-coating wanted=uncoated found=gap"),
      ("A 600x900 outer gap", "wrong-size"),
      ("C 900x600 outer gap", "unknown-order"),
    ] {
      expect send("w", "WASHED p {pane}") == "ERR {reason}"
    }

    expect send("w", "WASHED p A 900x600 outer gap") == "OK p"
  })
}

test "bad arguments get the usage, and a line that isn't a command ends the connection" {
  with_server(() => {
    expect send("w", "WASHED p A 900x600 outer").starts_with("ERR bad-request WASHED pane order")

    reply = write_bytes("w", "EHLO\nWASHED p A 900x600 outer gap\n", 1s)
    expect reply.bytes() == "BYE unknown-command\n"
    expect reply.is_closed()
    expect send("long", "x".repeat(600)) == "BYE line-too-long"
  })
}

test "a shutdown tells the stations, and doesn't wait for them" {
  with_server(() => {
    expect send("w", "WASHED p A 900x600 outer gap") == "OK p"
    since = checkpoint()
    send_sigterm()
    expect since.exit_codes() == [0]
    expect checkpoint().at - since.at < 1000
    expect receive("w") == "BYE shutdown"
  })
}
