// Machines that stall or vanish, and a network that fails.
import fake_net
import test_peers { Step }
import ./clients { machine, run_machines, stop_reading }
import ./model { MarkRequest, expect_replies, job_text, long_wire }

with fake_net

test "machines that stall or vanish during a long reply don't affect another" {
  ask = test_peers.send(0, long_wire.line())
  wires = [long_wire, MarkRequest { label: "W101", length_mm: 1000, pitch_mm: 400 }]
  outcomes = run_machines([
    machine("stalled", [stop_reading, ask]),
    machine("vanished", [stop_reading, ask, Step { after_ms: 50, action: :reset }]),
    machine("healthy", wires.map(wire => test_peers.send(40, wire.line()))),
  ])

  expect outcomes["stalled"].text == ""
  expect_replies(outcomes["healthy"].text, wires)
}

// A machine may be cut off anywhere, but mustn't get a wrong byte, such as a goodbye in mid-reply.
test "whatever fails, each machine gets only the start of its own replies" {
  jobs = ["W1", "W2", "W3"].map(label => {
    [
      MarkRequest { label, length_mm: 20_000, pitch_mm: 15 },
      MarkRequest { label, length_mm: 9, pitch_mm: 400 },
    ]
  })

  machines = jobs.map(wires => {
    machine(wires[0].label, [test_peers.send(0, job_text(wires))])
  })

  whole = run_machines(machines)
  under_faults = simulate(() => run_machines(machines, has_faults: true))
  for wires in jobs {
    replies = whole[wires[0].label].text
    expect_replies(replies, wires)
    expect replies.starts_with(under_faults.get(wires[0].label)?.text else "")
  }
}
