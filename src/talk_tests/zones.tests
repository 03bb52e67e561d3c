// Wires with zones, including those that take a long search.
import fake_net
import test_peers
import /test/samples { bom, markers_at, no_newline_line, short_reply, short_request }
import ./clients { Outcome, machine, run_machines, write_then_read }
import ./model { tenths }

with fake_net

// Sends a request for W101 with each of these endings, on one connection that has to stay open.
fn expect_w101_replies(cases: [(Str, Text)]) {
  steps = cases.map(((fields, _)) => test_peers.send(1, "MARK W101 {fields}\n"))
  expect run_machines([machine("planner", steps)])["planner"]
    == Outcome { text: cases.map(((_, reply)) => copy reply).join("") }
}

test "markers give way to zones, and otherwise stay put" {
  expect_w101_replies([
    ("1000 400", markers_at("34.0 344.7 655.4 966.0")),
    ("1000 400 AVOID 43-300", markers_at("34.0 344.7 655.4 966.0")),
    ("1000 400 AVOID 970-1000 345-360 0-40 330-350", markers_at("49.0 321.0 655.4 961.0")),
    ("1000 400 AVOID 330-360", markers_at("34.0 321.0 655.4 966.0")),
    ("1000 400 AVOID 35-55", markers_at("64.0 344.7 655.4 966.0")),
    ("1000 400 AVOID 35-60", markers_at("26.0 344.7 655.4 966.0")),
    ("600 300 AVOID 290-310", markers_at("34.0 281.0 566.0")),
    ("900 400", markers_at("50.0 450.0 850.0")),
    ("900 400 AVOID 400-500", markers_at("50.0 316.7 583.4 850.0")),
    ("200 40 AVOID 80-102", markers_at("53.0 71.0 111.0 140.0")),
  ])
}

test "a wire is refused as soon as its zones leave no room" {
  no_room: Text = "ERR no_room the marker is 18.0 mm wide\n"
  expect_w101_replies([
    ("1000 400 AVOID 300-682", markers_at("34.0 291.0 691.0 966.0")),
    ("1000 400 AVOID 300-683", no_room),
    ("1000 400 AVOID 0-57", markers_at("66.0 344.7 655.4 966.0")),
    ("1000 400 AVOID 0-58", no_room),
    ("60 400 AVOID 0-21 39-60", markers_at("30.0")),
    ("60 400 AVOID 0-22", no_room),
    ("17 400 AVOID 0-5", "ERR wire_too_short the marker is 18.0 mm wide\n"),
  ])
}

test "a bad zone is reported after a bad pitch, and before a wire that's too short" {
  bad_zone: Text = "ERR bad_zone expected 1 to 16 zones FROM-TO, in whole mm on the wire\n"
  seventeen_zones = "1000 400 AVOID" + " 0-5".repeat(17)
  expect_w101_replies([
    ("1000 400 AVOID", bad_zone),
    ("1000 400 AVOID 50-50", bad_zone),
    ("1000 400 AVOID 60-50", bad_zone),
    ("1000 400 AVOID 990-1001", bad_zone),
    ("1000 400 AVOID -5-10", bad_zone),
    ("1000 400 AVOID 1.5-3", bad_zone),
    ("1000 400 AVOID 40", bad_zone),
    (seventeen_zones, bad_zone),
    ("17 400 AVOID 0-18", bad_zone),
    ("1000 0 AVOID 9", "ERR bad_pitch a pitch is a whole number of mm from 1 to 1000000\n"),
    ("1000 400 avoid 0-40", "ERR bad_fields expected MARK LABEL LENGTH PITCH\n"),
  ])
}

// These wires are long enough to be searched on a helper thread.
test "machines that ask for long wires with zones at once get their own replies, in order" {
  // Without the zone, the markers would be a full pitch apart, from 66.0 on.
  length = 30_132
  zone_ends = [1, 2, 3].map(n => 57 + 20 * (100 * n) + 1)
  outcomes = run_machines(zone_ends.map(to => {
    requests =
      "MARK W101 {length} 20 AVOID {to - 1}-{to}\nMARK W101 {length} 20 AVOID {to - 3}-{to}\n"
    machine("{to}", [test_peers.send(0, requests + short_request)])
  }))

  for to in zone_ends {
    lines = outcomes["{to}"].text.lines()
    expect lines[0] == "OK 1502 18.0" and lines.size == 1506
    centers = lines[1..1503].map(line => tenths(line.cut(' ').0))
    expect centers.all(center => center + 90 <= 10 * (to - 1) or center - 90 >= 10 * to)
    expect lines[1503..].join("\n") + "\n"
      == "ERR no_room the marker is 18.0 mm wide\n" + short_reply
  }
}

// The first wire is just long enough to be searched on a helper thread, and the second just isn't.
test "a job goes on after a wire of about 1,000 pitches with a zone" {
  (length, tenth) = each((100_001, 5), (100_000, 0))
  later_centers = List.filled_by(999, i => "{150 + 100 * i}.{tenth}").join(" ")
  expect write_then_read("MARK W101 {length} 100 AVOID 0-57\n\n{bom}{short_request}MARK")
    == markers_at("66.0 {later_centers}") + short_reply + no_newline_line
}
