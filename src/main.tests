// These tests run the real main on a simulated network and clock.
import server/scenarios { checkpoint, kill, run_command, send_sigterm, start, wait, write_bytes }
import /test/samples {
  markers_at, sample_key, second_reply, second_request, short_reply, short_request, too_long_line,
  unknown_command_line,
}

with scenarios

fn with_server(scenario: fn()) {
  scenarios.run(main, settings: ["SHOP_KEY={sample_key}", "--listen", "127.0.0.1:8090"], scenario)
}

// Sends text on the named connection, which stays open, and returns what arrives within a second.
fn send(connection: Str, text: Str) -> Text {
  write_bytes(connection, text, 1s).bytes().utf8_lossy()
}

test "a reply has the position and the text of each marker" {
  with_server(() => {
    expect send("a", "MARK W101 1000 400\n")
      == "OK 4 18.0\n34.0 W101 F8D19\n344.7 W101 F8D19\n655.4 W101 F8D19\n966.0 W101 F8D19\n"
    expect send("a", "MARK W101 35 400\r\n") == short_reply
  })
}

test "a wire gets one marker until two leave 25 mm bare, whatever the pitch" {
  (request, reply) = each(
    ("MARK 2W101A22N 60 300", markers_at("30.0", "26.0", "2W101A22N M2480")),
    ("MARK W101 36 400", markers_at("18.0")),
    ("MARK W101 85 400", markers_at("42.5")),
    ("MARK W101 85 10", markers_at("42.5")),
    ("MARK W101 86 400", markers_at("34.0 52.0")),
  )
  with_server(() => { expect send("a", "{request}\n") == reply })
}

test "a long label gets two markers as soon as one wouldn't be within 75 mm of both ends" {
  with_server(() => {
    label = "ABCDEFGHIJKLMNOPQRST"
    expect send("a", "MARK {label} 106 400\n") == "OK 1 43.6\n53.0 {label} XRKZT\n"
    expect send("a", "MARK {label} 107 400\n")
      == "OK 2 43.6\n31.7 {label} XRKZT\n75.3 {label} XRKZT\n"

    longer = "ABCDEFGHIJKLMNOPQRSTUVWX"
    expect send("a", "MARK {longer} 100 400\n") == "OK 1 50.0\n50.0 {longer} JGD5R\n"
    expect send("a", "MARK {longer} 101 400\n")
      == "OK 2 50.0\n25.5 {longer} JGD5R\n75.5 {longer} JGD5R\n"
  })
}

test "a refused wire gets one line, and the connection goes on" {
  (request, reply) = each(
    ("MARK W101 17 400", "ERR wire_too_short the marker is 18.0 mm wide"),
    ("MARK W101 86 10", "ERR pitch_too_small the marker is 18.0 mm wide"),
    ("MARK W101 100 10", "ERR pitch_too_small the marker is 18.0 mm wide"),
    ("MARK W101 900 17", "ERR pitch_too_small the marker is 18.0 mm wide"),
    ("MARK W101 900", "ERR bad_fields expected MARK LABEL LENGTH PITCH"),
    ("MARK Wé 900 400", "ERR bad_label a label is 1 to 32 printable ASCII characters"),
    (
      "MARK ABCDEFGHIJKLMNOPQRSTUVWXYZ0123456 1000 400",
      "ERR bad_label a label is 1 to 32 printable ASCII characters",
    ),
    ("MARK W101 0 400", "ERR bad_length a length is a whole number of mm from 1 to 1000000"),
    ("MARK W101 900 0", "ERR bad_pitch a pitch is a whole number of mm from 1 to 1000000"),
  )
  with_server(() => {
    expect send("a", "{request}\n{short_request}") == "{reply}\n{short_reply}"
  })
}

test "an unknown command or a line that's too long closes the connection" {
  (request, error) =
    each(("HELLO", unknown_command_line), ("MARK W101 35 400".pad_end(1025), too_long_line))
  with_server(() => {
    reply = write_bytes("a", "{request}\n{short_request}", 1s)
    expect reply.bytes() == error
    expect reply.is_closed()
  })
}

test "a line of 1024 bytes is answered, with either ending" {
  line = "MARK W101 35 400".pad_end(1024) + each("\n", "\r\n")
  with_server(() => { expect send("a", line) == short_reply })
}

test "a label of 24 characters makes a marker of 50 mm" {
  label = "~".repeat(24)
  with_server(() => {
    expect send("a", "MARK {label} 99 400\n") == "OK 1 50.0\n49.5 {label} 7NYKV\n"
  })
}

test "a label of up to 32 characters is printed whole, with a code that's made from all of it" {
  (label, code, width, centers) = each(
    ("ABCDEFGHIJKLMNOPQRSTUVWX", "JGD5R", "50.0", "50.0 350.0 650.0 950.0"),
    ("ABCDEFGHIJKLMNOPQRSTUVWXY", "YK5EH", "51.6", "49.2 349.8 650.3 950.8"),
    ("ABCDEFGHIJKLMNOPQRSTUVWXYZ012345", "SANPM", "62.8", "43.6 347.9 652.2 956.4"),
    ("ABCDEFGHIJKLMNOPQRSTUVWXYZ012346", "FG03X", "62.8", "43.6 347.9 652.2 956.4"),
  )
  with_server(() => {
    expect send("a", "MARK {label} 1000 400\n") == markers_at(centers, width, "{label} {code}")
  })
}

const panel_label = "=A1+CAB2-X12:14/=A1+CAB3-K3:A1"

test "a panel label is laid out like any other, with 15.4 mm bare" {
  (fields, centers) = each(
    ("1000 400", "45.2 348.4 651.6 954.8"),
    ("60 400", "30.0"),
    ("90 400", "45.0"),
    ("120 400", "30.2 89.8"),
    ("200 400", "45.2 154.8"),
    ("1000 400 AVOID 330-360", "45.2 389.8 651.6 954.8"),
    ("1000 400 AVOID 0-15 985-1000", "45.2 348.4 651.6 954.8"),
  )
  with_server(() => {
    expect send("a", "MARK {panel_label} {fields}\n")
      == markers_at(centers, "59.6", "{panel_label} N0BVQ")
  })
}

test "a panel wire that can't be marked is refused, and the connection goes on" {
  (fields, code) = each(
    ("59 400", "wire_too_short"),
    ("1000 59", "pitch_too_small"),
    ("100 59", "pitch_too_small"),
    ("91 400", "no_room"),
    ("119 400", "no_room"),
    ("170 75", "no_room"),
    ("100 400 AVOID 0-1", "no_room"),
    ("1000 400 AVOID 0-16", "no_room"),
  )
  with_server(() => {
    expect send("a", "MARK {panel_label} {fields}\n{short_request}")
      == "ERR {code} the marker is 59.6 mm wide\n{short_reply}"
  })
}

test "a check code outlasts a restart, and depends on the key" {
  with_server(() => {
    expect send("a", short_request) == short_reply

    kill()
    start([])
    expect send("b", "MARK W101 20 90\n") == markers_at("10.0")

    start(["SHOP_KEY=ffffffffffffffffffffffffffffffff"])
    expect send("c", short_request) == "OK 1 18.0\n17.5 W101 Y3BP9\n"
  })
}

test "under another key, nothing in a conversation differs but the check codes" {
  last_line = each("HELLO", "MARK".pad_end(1025))
  requests = [
    "MARK W101 1000 400",
    "MARK W101 17 400",
    "MARK W101 900 17",
    "MARK W101 900",
    "MARK Wé 900 400",
    "MARK W101 0 400",
    "MARK W101 900 0",
    "{last_line}\n",
  ].join("\n")
  with_server(() => {
    since = checkpoint()
    under_first_key = send("a", requests)
    expect under_first_key.count("F8D19") == 4 and under_first_key.count("ERR ") == 7

    other_key = "ffffffffffffffffffffffffffffffff"
    start(["SHOP_KEY={other_key}"])
    expect send("b", requests) == under_first_key.replace("F8D19", "Y3BP9")
    expect not since.was_logged(sample_key) and not since.was_logged(other_key)
  })
}

test "the server doesn't start without a valid key, and doesn't log a mistyped one" {
  (variable, reason) = each(("", "isn't set"), ("SHOP_KEY={sample_key}0", "must be 32 hex digits"))
  scenarios.run(main, autostart: false, () => {
    since = checkpoint()
    expect run_command("{variable} --listen 127.0.0.1:8090").exit_code == 2
    expect since.was_logged("SHOP_KEY: {reason}")
    expect not since.was_logged(sample_key)
  })
}

const mistyped_key = "000102030405060708090a0b0c0d0e0e"

test "the server starts with a key that gives the known marker, or if there's none" {
  (key, known, request, reply) = each(
    (sample_key, "W101 F8D19", second_request, second_reply),
    (sample_key, "{panel_label} N0BVQ"[..], short_request, short_reply),
    (mistyped_key, "W101 99GSJ", short_request, "OK 1 18.0\n17.5 W101 99GSJ\n"),
  )
  var given = ["SHOP_KEY={key}", "--listen", "127.0.0.1:8090"].list()
  if each(true, false) { given.push("KNOWN_MARKER={known}") }
  scenarios.run(main, settings: given, () => { expect send("a", request) == reply })
}

// Expects that the server exits with 2 before it listens, and gives away neither key nor code.
fn expect_known_marker_refused(key: Str, known: Str, code_under_key: Str) {
  scenarios.run(main, autostart: false, () => {
    run = run_command("SHOP_KEY={key} KNOWN_MARKER='{known}' --listen 127.0.0.1:8090")
    expect run.exit_code == 2 and run.stdout == ""
    expect run.stderr.contains("KNOWN_MARKER")
    expect not run.stderr.contains(key) and not run.stderr.contains(code_under_key)
  })
}

test "the server doesn't start with a key that gives the known marker's label another code" {
  expect_known_marker_refused(mistyped_key, "W101 F8D19", "99GSJ")
}

test "the server doesn't start unless the known marker is exactly a marker's text" {
  known = each(
    "W101",
    "F8D19",
    "w101 F8D19",
    "W101 f8d19",
    "W101 F8D19 X",
    "W101  F8D19",
    "W101\tF8D19",
    " W101 F8D19",
    "W101 F8D19 ",
    "W101 F8D1",
    "",
    sample_key,
  )
  expect_known_marker_refused(sample_key, known, "F8D19")
}

test "a known marker may have a label of 32 characters, under a key in capitals" {
  given = [
    "SHOP_KEY={sample_key.upper_ascii()}",
    "KNOWN_MARKER=ABCDEFGHIJKLMNOPQRSTUVWXYZ012345 SANPM",
    "--listen",
    "127.0.0.1:8090",
  ]
  scenarios.run(main, settings: given, () => { expect send("a", short_request) == short_reply })
}

test "a known marker with a label of 33 characters is refused, though its code is right" {
  label = "ABCDEFGHIJKLMNOPQRSTUVWXYZ0123456"
  expect ShopKey.from_hex(sample_key)?.code_for(label) == "J1E2E"
  expect_known_marker_refused(sample_key.upper_ascii(), "{label} J1E2E", "J1E2E")
}

test "a bad key is reported before a bad known marker" {
  scenarios.run(main, autostart: false, () => {
    run = run_command("SHOP_KEY=00 KNOWN_MARKER=W101 --listen 127.0.0.1:8090")
    expect run.exit_code == 2
    expect run.stderr.contains("SHOP_KEY: must be 32 hex digits")
    expect not run.stderr.contains("KNOWN_MARKER")
  })
}

test "a second server on the same port exits with 1, and the first goes on" {
  with_server(() => {
    expect run_command("SHOP_KEY={sample_key} --listen 127.0.0.1:8090").exit_code == 1
    expect send("a", short_request) == short_reply
  })
}

// A web page could otherwise have a browser in the shop post requests.
test "a connection that begins as HTTP is closed with no message" {
  with_server(() => {
    reply = write_bytes("a", "POST / HTTP/1.1\r\nhost: a\r\n\r\n{short_request}", 1s)
    expect reply.is_closed() and reply.bytes().is_empty()
  })
}

test "a machine that's silent for 59 minutes carries on, even in the middle of a line" {
  (first_part, rest) = each(("", "MARK W101 20 90\n"), ("MARK W101 2", "0 90\n"))
  with_server(() => {
    expect send("a", short_request) == short_reply
    for _ in 0..2 {
      expect send("a", first_part) == ""
      wait(59m)
      expect send("a", rest) == markers_at("10.0")
    }
  })
}

test "a blank line breaks a silence" {
  with_server(() => {
    expect send("a", short_request) == short_reply
    wait(59m)
    expect send("a", "\n") == ""
    wait(59m)
    expect send("a", short_request) == short_reply
  })
}

test "a connection that's silent for an hour is closed with no message" {
  unfinished_line = each("", "MARK W101 2")
  with_server(() => {
    expect send("a", short_request + unfinished_line).starts_with("OK 1 ")
    wait(1h - 5s)
    expect not write_bytes("a", "", 1s).is_closed()

    reply = write_bytes("a", "", 10s)
    expect reply.is_closed() and reply.bytes().is_empty()
  })
}

test "a shutdown doesn't wait for an idle client" {
  with_server(() => {
    expect send("a", short_request).starts_with("OK 1 ")
    since = checkpoint()
    send_sigterm()
    expect since.exit_codes() == [0]
    expect checkpoint().at - since.at < 1000
  })
}
