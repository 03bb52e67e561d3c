// These tests run the real main on a simulated network and clock.
import server/scenarios { checkpoint, send_sigterm, write_bytes }

with scenarios

fn with_server(scenario: fn()) {
  scenarios.run(main, settings: ["--listen", "127.0.0.1:8090"], scenario)
}

// Sends text on the named connection, which stays open, and returns what arrives within a second.
fn send(connection: Str, text: Str) -> Text {
  write_bytes(connection, text, 1s).bytes().utf8_lossy()
}

test "a reply has the position and the text of each marker" {
  with_server(() => {
    expect send("a", "MARK W101 1000 400\n")
      == "OK 4 8.4\n29.2 W101\n343.1 W101\n657.0 W101\n970.8 W101\n"
    expect send("a", "MARK W101 15 400\r\n") == "OK 1 8.4\n7.5 W101\n"
  })
}

test "a refused wire gets one line, and the connection goes on" {
  (request, reply) = each(
    ("MARK W101 8 400", "ERR wire_too_short the marker is 8.4 mm wide"),
    ("MARK W101 900 8", "ERR pitch_too_small the marker is 8.4 mm wide"),
    ("MARK W101 900", "ERR bad_fields expected MARK LABEL LENGTH PITCH"),
    ("MARK Wé 900 400", "ERR bad_label a label is 1 to 24 printable ASCII characters"),
    ("MARK W101 0 400", "ERR bad_length a length is a whole number of mm from 1 to 1000000"),
    ("MARK W101 900 0", "ERR bad_pitch a pitch is a whole number of mm from 1 to 1000000"),
  )
  with_server(() => {
    expect send("a", "{request}\nMARK W101 15 400\n") == "{reply}\nOK 1 8.4\n7.5 W101\n"
  })
}

test "an unknown command or a line that's too long closes the connection" {
  (request, error) = each(
    ("HELLO", "ERR unknown_command expected MARK LABEL LENGTH PITCH\n"),
    ("MARK W101 15 400".pad_end(1025), "ERR line_too_long a line is at most 1024 bytes\n"),
  )
  with_server(() => {
    reply = write_bytes("a", "{request}\nMARK W101 15 400\n", 1s)
    expect reply.bytes() == error
    expect reply.is_closed()
  })
}

test "a shutdown doesn't wait for an idle client" {
  with_server(() => {
    expect send("a", "MARK W101 15 400\n").starts_with("OK 1 ")
    since = checkpoint()
    send_sigterm()
    expect since.exit_codes() == [0]
    expect checkpoint().at - since.at < 1000
  })
}
