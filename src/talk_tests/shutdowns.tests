// A shutdown while replies are being sent. late_delivery.tests has those after the last reply.
import fake_net
import server/fakes { FakeSignal }
import ./clients { expect_cut_off, pausing_machine, run_machines }
import ./model { MarkRequest, expect_replies, job_text, long_wire }

with fake_net

test "a shutdown lets a reply finish if its machine reads it soon, and otherwise cuts it off"
    with Signal = FakeSignal { at_ms: 1000 } {
  outcomes = run_machines([
    pausing_machine("paused", long_wire.line(), 4s),
    pausing_machine("stuck", long_wire.line(), 5s),
  ])

  paused = outcomes["paused"]
  expect_replies(paused.text, [long_wire])
  expect paused.end == :ended
  expect_cut_off(outcomes["stuck"], paused.text)
}

// The lengths put the stall at different places.
test "a shutdown answers the requests that have arrived, but not half of one"
    with Signal = FakeSignal { at_ms: 1000 } {
  wires = [
    MarkRequest { ..long_wire, length_mm: each(1000, 70_000, 100_000, 140_000, 200_000) },
    MarkRequest { label: "W101", length_mm: 35, pitch_mm: 400 },
  ]
  requests = job_text(wires) + each("", "MARK W101 900 40")
  cutter = run_machines([pausing_machine("cutter", requests, 2s)])["cutter"]
  expect_replies(cutter.text, wires)
  expect cutter.end == :ended
}
