// Scripted cutting machines talk to the real listener. Their replies are judged as text, by the
// spec's words, so these tests cover the path from the socket to the proved layout and back.
import fake_net
import net
import test_peers { Step }
import server/fakes { FakeSignal }
import /test/samples {
  busy_line, no_newline_line, short_reply, short_request, too_long_line, unknown_command_line,
}
import ./talk_tests/clients {
  Outcome, expect_cut_off, machine, no_shutdown, pausing_machine, room_for, run_machines,
  stop_reading, write_then_read,
}
import ./talk_tests/model { MarkRequest, expect_replies, job_text, long_wire }

with fake_net

test "machines that stall or vanish during a long reply don't affect another" {
  ask = test_peers.send(0, long_wire.line())
  wires = [long_wire, MarkRequest { label: "W101", length_mm: 1000, pitch_mm: 400 }]
  outcomes = run_machines([
    machine("stalled", [stop_reading, ask]),
    machine("vanished", [stop_reading, ask, Step { after_ms: 50, action: :reset }]),
    machine("healthy", wires.map(wire => test_peers.send(40, wire.line()))),
  ])

  expect outcomes["stalled"].text == ""
  expect_replies(outcomes["healthy"].text, wires)
}

// The requests, and each kind of reply, are more than the network holds.
test "a planner that writes a whole job before it reads gets every reply" {
  (length_mm, pitch_mm) = each((300, 75), (9, 75), (300, 9))
  wires = List.filled_by(10_000, i => MarkRequest { label: "2W{i}A22N-WHT", length_mm, pitch_mm })
  expect_replies(write_then_read(job_text(wires)), wires)
}

test "a full server tells a new machine that it's busy, and serves one once there's room" {
  ask = test_peers.send(0, short_request)
  outcomes = run_machines(
    [
      machine("stays", [ask, test_peers.send(20_000, short_request)]),
      machine("leaves", [ask, Step { after_ms: 25_000, action: :close }]),
      machine("turned away", [ask], connects_at_ms: 10_000),
      machine("let in", [ask], connects_at_ms: 26_000),
    ],
    30s,
    room_for(2),
  )

  expect outcomes["turned away"].text == busy_line
  expect outcomes["turned away"].end == :ended
  expect outcomes["stays"] == Outcome { text: short_reply.repeat(2) }
  expect outcomes["leaves"].text == short_reply
  expect outcomes["let in"] == Outcome { text: short_reply }
}

test "on a full server, a machine that pauses keeps its place" with Signal = no_shutdown {
  cut_at = each(0, 9)
  outcomes = run_machines(
    [
      machine("paused", [
        test_peers.send(0, short_request + short_request[..cut_at]),
        test_peers.send(59m.ms(), short_request[cut_at..]),
      ]),
      machine("turned away", [test_peers.send(0, short_request)], connects_at_ms: 58m.ms()),
    ],
    1h,
    room_for(1),
  )

  expect outcomes["paused"] == Outcome { text: short_reply.repeat(2) }
  expect outcomes["turned away"].text == busy_line
}

test "on a full server, a connection that has never asked for anything gives way" {
  outcomes = run_machines(
    [
      machine("silent", []),
      machine("cutter", [test_peers.send(0, short_request)], connects_at_ms: 6000),
    ],
    10s,
    room_for(1),
  )

  expect outcomes["cutter"] == Outcome { text: short_reply }
  expect outcomes["silent"].text == busy_line
  expect outcomes["silent"].end == :ended
}

test "on a full server, a connection that has sent only a blank line keeps its place" {
  outcomes = run_machines(
    [
      machine("first", [test_peers.send(0, "\n"), test_peers.send(15_000, short_request)]),
      machine("second", [], connects_at_ms: 10_010),
    ],
    20s,
    room_for(1),
  )

  expect outcomes["second"] == Outcome { text: busy_line, end: :ended }
  expect outcomes["first"] == Outcome { text: short_reply }
}

// The first reply has to wait at once, so all the other requests pile up behind it.
test "a planner may write 8 MiB of requests before it reads" {
  wires = [long_wire]
    + List.filled_by(8191, i => MarkRequest { label: "W{i}", length_mm: 35, pitch_mm: 400 })
  job = wires.map(wire => wire.line().pad_start(1024)).join("")
  expect job.size == 8 << 20
  expect_replies(write_then_read(job), wires)
}

test "a machine that reads none of a reply for an hour is cut off, and no sooner"
    with Signal = no_shutdown {
  machines = [
    pausing_machine("paused", long_wire.line(), 1h - 1s),
    pausing_machine("stuck", long_wire.line(), 1h + 2s),
  ]
  outcomes = run_machines(machines, 61m)

  paused = outcomes["paused"]
  expect_replies(paused.text, [long_wire])
  expect paused.end is none
  expect_cut_off(outcomes["stuck"], paused.text)
}

// Its replies are about 540 KB in all.
fn harness_job() -> List<MarkRequest> {
  List.filled_by(500, i => MarkRequest {
    label: "2W{100 + i}A22N-WHT",
    length_mm: 3000,
    pitch_mm: 75,
  })
}

test "a machine that pauses for 59 minutes, or reads as it cuts, gets every reply"
    with Signal = no_shutdown {
  wires = harness_job()
  pause = each(0s, 59m)
  steps = [
    stop_reading,
    test_peers.send(0, job_text(wires)),
    Step { after_ms: pause.ms(), action: :limit_reads(each(1000, 1 << 20), 1000) },
  ]

  cutter = run_machines([machine("cutter", steps)], pause + 10m)["cutter"]
  expect_replies(cutter.text, wires)
  expect cutter.end is none
}

test "a shutdown lets a reply finish if its machine reads it soon, and otherwise cuts it off"
    with Signal = FakeSignal { at_ms: 1000 } {
  outcomes = run_machines([
    pausing_machine("paused", long_wire.line(), 4s),
    pausing_machine("stuck", long_wire.line(), 5s),
  ])

  paused = outcomes["paused"]
  expect_replies(paused.text, [long_wire])
  expect paused.end == :ended
  expect_cut_off(outcomes["stuck"], paused.text)
}

// The lengths put the stall at different places.
test "a shutdown answers the requests that have arrived, but not half of one"
    with Signal = FakeSignal { at_ms: 1000 } {
  wires = [
    MarkRequest { ..long_wire, length_mm: each(1000, 70_000, 100_000, 140_000, 200_000) },
    MarkRequest { label: "W101", length_mm: 35, pitch_mm: 400 },
  ]
  requests = job_text(wires) + each("", "MARK W101 900 40")
  cutter = run_machines([pausing_machine("cutter", requests, 2s)])["cutter"]
  expect_replies(cutter.text, wires)
  expect cutter.end == :ended
}

// A machine may be cut off anywhere, but mustn't get a wrong byte, such as a goodbye in mid-reply.
test "whatever fails, each machine gets only the start of its own replies" {
  jobs = ["W1", "W2", "W3"].map(label => {
    [
      MarkRequest { label, length_mm: 20_000, pitch_mm: 15 },
      MarkRequest { label, length_mm: 9, pitch_mm: 400 },
    ]
  })

  machines = jobs.map(wires => {
    machine(wires[0].label, [test_peers.send(0, job_text(wires))])
  })

  whole = run_machines(machines)
  under_faults = simulate(() => run_machines(machines, has_faults: true))
  for wires in jobs {
    replies = whole[wires[0].label].text
    expect_replies(replies, wires)
    expect replies.starts_with(under_faults.get(wires[0].label)?.text else "")
  }
}

// The simulated network never says that it holds any output, and delivers it even after a close. So
// this says that the machine receives its last bytes at these times, and the tests look at how long
// the connection keeps its place. slow/pause.stet tries real sockets.
type LateDelivery { times: List<Duration>, resets_at: Duration, start: MonotonicTime }

fn LateDelivery.new(times: [Duration], resets_at: Duration = forever) -> LateDelivery {
  LateDelivery { times, resets_at, start: Clock.monotonic() }
}

LateDelivery is Net {
  forward listen,
    listen_as,
    accept,
    connect,
    connect_public,
    read,
    write,
    write_pieces,
    write_counted,
    read_some,
    write_some,
    wait_for_any,
    wait_for_close,
    bytes_written,
    peer_key,
    cancel_on_close,
    shutdown,
    cancel_holder,
    close,
    reset_on_close,
    is_open,
    keep_open,
    attach_to_task

  // Nor does it report a reset once both sides have shut down, as a real one with output left does.
  fn peek(self, c: net.Conn) -> Net.peek {
    if Clock.monotonic() - @start >= @resets_at { :broken } else { Net.peek(c) }
  }

  fn unacked_bytes(self, _c: net.Conn) -> Int {
    @times.count(time => Clock.monotonic() - @start < time)
  }
}

// Expects that a machine which asks for one wire, and then takes these steps, has the server's only
// place until `time`. Returns what it received.
fn expect_place_held(steps: [Step], time: Duration) -> Outcome {
  ask = test_peers.send(0, short_request)
  outcomes = run_machines(
    [
      machine("cutter", [ask] + steps),
      machine("turned away", [ask], connects_at_ms: time.ms() - 10_000),
      machine("let in", [ask], connects_at_ms: time.ms() + 10_000),
    ],
    time + 20s,
    room_for(1),
  )

  expect outcomes["turned away"].text == busy_line
  expect outcomes["let in"].text == short_reply
  outcomes["cutter"]
}

// The ways in which a job can end its connection, each with the error that it gets.
fn each_ending() -> (List<Step>, Text) {
  stop_sending = Step { action: :shutdown }
  each(
    ([stop_sending], ""),
    ([test_peers.send(0, " "), stop_sending], ""),
    ([test_peers.send(0, "MARK"), stop_sending], no_newline_line),
    ([test_peers.send(0, "HELLO\n")], unknown_command_line),
    ([test_peers.send(0, "x".repeat(2000))], too_long_line),
  )
}

test "a finished connection is kept until the machine has its last replies, through each pause"
    with Signal = no_shutdown, Net = LateDelivery([59m, 118m]) {
  (last_steps, error) = each_ending()
  expect expect_place_held(last_steps, 118m) == Outcome { text: short_reply + error, end: :ended }
}

// Otherwise one that reads to the end would wait until the server saw that it had everything.
test "a machine is told at once that its connection is finished" with Net = LateDelivery([24h]) {
  (last_steps, error) = each_ending()
  outcomes = run_machines([machine("cutter", [test_peers.send(0, short_request)] + last_steps)], 1s)
  expect outcomes["cutter"] == Outcome { text: short_reply + error, end: :ended }
}

test "a finished connection is given up when the machine has received nothing for an hour"
    with Signal = no_shutdown, Net = LateDelivery([10m, 24h]) {
  _ = expect_place_held(each_ending().0, 70m)
}

test "a finished connection is given up as soon as the machine resets it"
    with Signal = no_shutdown, Net = LateDelivery([24h], resets_at: 5m) {
  _ = expect_place_held(each_ending().0 + [Step { after_ms: 5m.ms(), action: :reset }], 5m)
}

test "a machine that's still reading after an hour of silence gets its last replies"
    with Signal = no_shutdown, Net = LateDelivery([40m, 80m]) {
  steps: List<Step> = each([], [test_peers.send(0, "MARK W101 2")])
  expect expect_place_held(steps, 80m) == Outcome { text: short_reply, end: :ended }
}

test "a planner can write the rest of its job after a bad line, while replies wait for it"
    with Net = LateDelivery([24h]) {
  job = short_request + "HELLO\n" + short_request.repeat(50_000)
  expect write_then_read(job) == short_reply + unknown_command_line
}

test "a shutdown doesn't wait long for a finished connection's last replies"
    with Signal = FakeSignal { at_ms: 30m.ms() }, Net = LateDelivery([24h]) {
  (last_steps, error) = each_ending()
  start = Clock.monotonic()
  outcomes = run_machines([machine("cutter", [test_peers.send(0, short_request)] + last_steps)], 1h)

  expect outcomes["cutter"] == Outcome { text: short_reply + error, end: :ended }
  expect 30m <= Clock.monotonic() - start <= 30m + 4s
}

test "a shutdown doesn't reset a machine that fell silent in the middle of a line"
    with Signal = FakeSignal { at_ms: 90m.ms() }, Net = LateDelivery([24h]) {
  start = Clock.monotonic()
  outcomes = run_machines([machine("cutter", [test_peers.send(0, short_request + "MARK")])], 2h)

  expect outcomes["cutter"] == Outcome { text: short_reply, end: :ended }
  expect 90m <= Clock.monotonic() - start <= 90m + 4s
}
