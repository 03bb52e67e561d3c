// Who is let in, and who keeps a place, when the server has no room for more.
import fake_net
import test_peers { Step }
import /test/samples { busy_line, short_reply, short_request }
import ./clients { Outcome, machine, no_shutdown, room_for, run_machines }

with fake_net

test "a full server tells a new machine that it's busy, and serves one once there's room" {
  ask = test_peers.send(0, short_request)
  outcomes = run_machines(
    [
      machine("stays", [ask, test_peers.send(20_000, short_request)]),
      machine("leaves", [ask, Step { after_ms: 25_000, action: :close }]),
      machine("turned away", [ask], connects_at_ms: 10_000),
      machine("let in", [ask], connects_at_ms: 26_000),
    ],
    30s,
    room_for(2),
  )

  expect outcomes["turned away"].text == busy_line
  expect outcomes["turned away"].end == :ended
  expect outcomes["stays"] == Outcome { text: short_reply.repeat(2) }
  expect outcomes["leaves"].text == short_reply
  expect outcomes["let in"] == Outcome { text: short_reply }
}

test "on a full server, a machine that pauses keeps its place" with Signal = no_shutdown {
  cut_at = each(0, 9)
  outcomes = run_machines(
    [
      machine("paused", [
        test_peers.send(0, short_request + short_request[..cut_at]),
        test_peers.send(59m.ms(), short_request[cut_at..]),
      ]),
      machine("turned away", [test_peers.send(0, short_request)], connects_at_ms: 58m.ms()),
    ],
    1h,
    room_for(1),
  )

  expect outcomes["paused"] == Outcome { text: short_reply.repeat(2) }
  expect outcomes["turned away"].text == busy_line
}

test "on a full server, a connection that has never asked for anything gives way" {
  outcomes = run_machines(
    [
      machine("silent", []),
      machine("cutter", [test_peers.send(0, short_request)], connects_at_ms: 6000),
    ],
    10s,
    room_for(1),
  )

  expect outcomes["cutter"] == Outcome { text: short_reply }
  expect outcomes["silent"].text == busy_line
  expect outcomes["silent"].end == :ended
}

test "on a full server, a connection that has sent only a blank line keeps its place" {
  outcomes = run_machines(
    [
      machine("first", [test_peers.send(0, "\n"), test_peers.send(15_000, short_request)]),
      machine("second", [], connects_at_ms: 10_010),
    ],
    20s,
    room_for(1),
  )

  expect outcomes["second"] == Outcome { text: busy_line, end: :ended }
  expect outcomes["first"] == Outcome { text: short_reply }
}
