// Clients that read late or slowly: machines that pause, and planners that write a whole job first.
import fake_net
import test_peers { Step }
import ./clients {
  expect_cut_off, machine, no_shutdown, pausing_machine, run_machines, stop_reading,
  write_then_read,
}
import ./model { MarkRequest, expect_replies, job_text, long_wire }

with fake_net

// Its replies are about 540 KB in all.
fn harness_job() -> List<MarkRequest> {
  List.filled_by(500, i => MarkRequest {
    label: "2W{100 + i}A22N-WHT",
    length_mm: 3000,
    pitch_mm: 75,
  })
}

test "a machine that pauses for 59 minutes, or reads as it cuts, gets every reply"
    with Signal = no_shutdown {
  wires = harness_job()
  pause = each(0s, 59m)
  steps = [
    stop_reading,
    test_peers.send(0, job_text(wires)),
    Step { after_ms: pause.ms(), action: :limit_reads(each(1000, 1 << 20), 1000) },
  ]

  cutter = run_machines([machine("cutter", steps)], pause + 10m)["cutter"]
  expect_replies(cutter.text, wires)
  expect cutter.end is none
}

test "a machine that reads none of a reply for an hour is cut off, and no sooner"
    with Signal = no_shutdown {
  machines = [
    pausing_machine("paused", long_wire.line(), 1h - 1s),
    pausing_machine("stuck", long_wire.line(), 1h + 2s),
  ]
  outcomes = run_machines(machines, 61m)

  paused = outcomes["paused"]
  expect_replies(paused.text, [long_wire])
  expect paused.end is none
  expect_cut_off(outcomes["stuck"], paused.text)
}

// The requests, and each kind of reply, are more than the network holds.
test "a planner that writes a whole job before it reads gets every reply" {
  (length_mm, pitch_mm) = each((300, 75), (9, 75), (300, 9))
  wires = List.filled_by(10_000, i => MarkRequest { label: "2W{i}A22N-WHT", length_mm, pitch_mm })
  expect_replies(write_then_read(job_text(wires)), wires)
}

// The first reply has to wait at once, so all the other requests pile up behind it.
test "a planner may write 8 MiB of requests before it reads" {
  wires = [long_wire]
    + List.filled_by(8191, i => MarkRequest { label: "W{i}", length_mm: 35, pitch_mm: 400 })
  job = wires.map(wire => wire.line().pad_start(1024)).join("")
  expect job.size == 8 << 20
  expect_replies(write_then_read(job), wires)
}
