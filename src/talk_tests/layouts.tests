// Wires without zones, whose replies the model judges.
import fake_net
import test_peers
import ./clients { machine, run_machines }
import ./model { MarkRequest, expect_replies, job_text }

with fake_net

// The markers for these labels are 13.2, 18, 50, 51.6 and 62.8 mm wide. Every length up to 260 mm
// takes in the shortest wire for one marker, for two, and for three.
test "machines that send wires of edge-case lengths at once each get their own markers" {
  pitch_mm = each(13, 14, 17, 18, 49, 50, 51, 52, 62, 63, 75, 100, 1_000_000)
  jobs = ["A", "W101", "~".repeat(24), "~".repeat(25), "~".repeat(32)].map(label => {
    (label, List.filled_by(260, i => MarkRequest { label, length_mm: i + 1, pitch_mm }))
  })

  outcomes = run_machines(jobs.map(((label, wires)) => {
    machine(label, wires.chunks(20).map(batch => test_peers.send(1, job_text(batch))))
  }))

  for (label, wires) in jobs { expect_replies(outcomes[label].text, wires) }
}

type WireLength = Int where 1 <= it <= 20_000
type WirePitch = Int where 1 <= it <= 2000
type LabelSize = Int where 1 <= it <= 32

test "any wire gets a right reply" (size: LabelSize, length_mm: WireLength, pitch_mm: WirePitch) {
  wire = MarkRequest { label: "W".repeat(size), length_mm, pitch_mm }
  outcomes = run_machines([machine("cutter", [test_peers.send(0, wire.line())])])
  expect_replies(outcomes["cutter"].text, [wire])
}
