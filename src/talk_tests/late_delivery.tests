// A connection that has ended while its last replies are still on their way.
//
// The simulated network never says that it holds any output, and delivers it even after a close. So
// LateDelivery says that it does, and the tests look at how long the connection keeps its place.
// slow/pause.stet tries real sockets.
import fake_net
import net
import test_peers { Step }
import server/fakes { FakeSignal }
import /test/samples {
  busy_line, no_newline_line, short_reply, short_request, too_long_line, unknown_command_line,
}
import ./clients { Outcome, machine, no_shutdown, room_for, run_machines, write_then_read }

with fake_net

// Says that the machine receives its last bytes at these times.
type LateDelivery { times: List<Duration>, resets_at: Duration, start: MonotonicTime }

fn LateDelivery.new(times: [Duration], resets_at: Duration = forever) -> LateDelivery {
  LateDelivery { times, resets_at, start: Clock.monotonic() }
}

LateDelivery is Net {
  forward listen,
    listen_as,
    accept,
    connect,
    connect_public,
    read,
    write,
    write_pieces,
    write_counted,
    read_some,
    write_some,
    wait_for_any,
    wait_for_close,
    bytes_written,
    peer_key,
    cancel_on_close,
    shutdown,
    cancel_holder,
    close,
    reset_on_close,
    is_open,
    keep_open,
    attach_to_task

  // Nor does it report a reset once both sides have shut down, as a real one with output left does.
  fn peek(self, c: net.Conn) -> Net.peek {
    if Clock.monotonic() - @start >= @resets_at { :broken } else { Net.peek(c) }
  }

  fn unacked_bytes(self, _c: net.Conn) -> Int {
    @times.count(time => Clock.monotonic() - @start < time)
  }
}

// Expects that a machine which asks for one wire, and then takes these steps, has the server's only
// place until `time`. Returns what it received.
fn expect_place_held(steps: [Step], time: Duration) -> Outcome {
  ask = test_peers.send(0, short_request)
  outcomes = run_machines(
    [
      machine("cutter", [ask] + steps),
      machine("turned away", [ask], connects_at_ms: time.ms() - 10_000),
      machine("let in", [ask], connects_at_ms: time.ms() + 10_000),
    ],
    time + 20s,
    room_for(1),
  )

  expect outcomes["turned away"].text == busy_line
  expect outcomes["let in"].text == short_reply
  outcomes["cutter"]
}

// The ways in which a job can end its connection, each with the error that it gets.
fn each_ending() -> (List<Step>, Text) {
  stop_sending = Step { action: :shutdown }
  each(
    ([stop_sending], ""),
    ([test_peers.send(0, " "), stop_sending], ""),
    ([test_peers.send(0, "MARK"), stop_sending], no_newline_line),
    ([test_peers.send(0, "HELLO\n")], unknown_command_line),
    ([test_peers.send(0, "x".repeat(2000))], too_long_line),
  )
}

test "a finished connection is kept until the machine has its last replies, through each pause"
    with Signal = no_shutdown, Net = LateDelivery([59m, 118m]) {
  (last_steps, error) = each_ending()
  expect expect_place_held(last_steps, 118m) == Outcome { text: short_reply + error, end: :ended }
}

// Otherwise one that reads to the end would wait until the server saw that it had everything.
test "a machine is told at once that its connection is finished" with Net = LateDelivery([24h]) {
  (last_steps, error) = each_ending()
  outcomes = run_machines([machine("cutter", [test_peers.send(0, short_request)] + last_steps)], 1s)
  expect outcomes["cutter"] == Outcome { text: short_reply + error, end: :ended }
}

test "a finished connection is given up when the machine has received nothing for an hour"
    with Signal = no_shutdown, Net = LateDelivery([10m, 24h]) {
  _ = expect_place_held(each_ending().0, 70m)
}

test "a finished connection is given up as soon as the machine resets it"
    with Signal = no_shutdown, Net = LateDelivery([24h], resets_at: 5m) {
  _ = expect_place_held(each_ending().0 + [Step { after_ms: 5m.ms(), action: :reset }], 5m)
}

test "a machine that's still reading after an hour of silence gets its last replies"
    with Signal = no_shutdown, Net = LateDelivery([40m, 80m]) {
  steps: List<Step> = each([], [test_peers.send(0, "MARK W101 2")])
  expect expect_place_held(steps, 80m) == Outcome { text: short_reply, end: :ended }
}

test "a planner can write the rest of its job after a bad line, while replies wait for it"
    with Net = LateDelivery([24h]) {
  job = short_request + "HELLO\n" + short_request.repeat(50_000)
  expect write_then_read(job) == short_reply + unknown_command_line
}

test "a shutdown doesn't wait long for a finished connection's last replies"
    with Signal = FakeSignal { at_ms: 30m.ms() }, Net = LateDelivery([24h]) {
  (last_steps, error) = each_ending()
  start = Clock.monotonic()
  outcomes = run_machines([machine("cutter", [test_peers.send(0, short_request)] + last_steps)], 1h)

  expect outcomes["cutter"] == Outcome { text: short_reply + error, end: :ended }
  expect 30m <= Clock.monotonic() - start <= 30m + 4s
}

test "a shutdown doesn't reset a machine that fell silent in the middle of a line"
    with Signal = FakeSignal { at_ms: 90m.ms() }, Net = LateDelivery([24h]) {
  start = Clock.monotonic()
  outcomes = run_machines([machine("cutter", [test_peers.send(0, short_request + "MARK")])], 2h)

  expect outcomes["cutter"] == Outcome { text: short_reply, end: :ended }
  expect 90m <= Clock.monotonic() - start <= 90m + 4s
}
