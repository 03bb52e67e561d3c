// Tries the built server on real sockets: the largest reply, the longest label, the largest job
// that's written before any reading, many machines at once, the longest wire with zones, machines
// that have gone, and a shutdown in the middle of a reply.
import conns { Conns }
import net
import tasks
import ./built_server
import ./client
import ./samples {
  longest_search_request, markers_at, meter_reply, meter_request, most_markers_request, short_reply,
  short_request, zone_starts,
}

// Sends each text on a connection of its own, all at once, and returns what each one receives.
fn exchange(port: net.Port, requests: [Text]) -> List<Text> {
  var machines = Conns<Int>.new(conns.Limits {
    max_unsent_bytes: 1 << 20,
    max_connections: requests.size,
    idle_timeout: 60s,
    write_timeout: 60s,
  })

  for id, request in requests {
    if not machines.add(id, client.connect(port)) { panic("couldn't add a machine") }
    if machines.send(id, request) is not :queued { panic("couldn't send a request") }
    machines.shutdown(id)
  }

  var replies = List.filled(requests.size, List<u8>())
  while not machines.is_empty() {
    machines.wait()
    while machines.next() is some(event) {
      match event {
        :data(id, bytes) => replies[id].extend(bytes)
        :closed(_, reason) => if reason is not :closed { panic("a connection ended: {reason}") }
        :accepted(_, _) | :read_closed(_) | :writable(_) => {}
      }
    }
  }

  replies.map(reply => reply.utf8_lossy())
}

fn try_the_largest_reply(port: net.Port) {
  var expected = "OK 71420 13.2\n"
  for i in 0..71_420 { expected.add("{67 + 14 * i}.0 A VF435\n") }

  replies = exchange(port, List.filled_by(20, _ => most_markers_request))
  if replies.any(reply => reply != expected) { panic("a wrong reply for the longest wire") }
}

// The longest wire, with the widest marker at its smallest pitch. The zone is in the bare end.
fn try_the_longest_label(port: net.Port) {
  label = "ABCDEFGHIJKLMNOPQRSTUVWXYZ012345"
  var expected = "OK 15873 62.8\n"
  for i in 0..15_873 {
    tenths = 436 + 629 * i + min(i, 15_640)
    expected.add("{tenths / 10}.{tenths % 10} {label} SANPM\n")
  }

  replies = exchange(port, ["MARK {label} 1000000 63\n", "MARK {label} 1000000 63 AVOID 0-12\n"])
  if replies.any(reply => reply != expected) { panic("a wrong reply for the longest label") }
}

// Writes 8 MiB of requests, and only then reads their replies.
fn try_the_largest_backlog(port: net.Port) {
  count = (8 << 20) / meter_request.size
  received = client.read_to_end(client.send_job(port, meter_request.repeat(count)))
  if received != meter_reply.repeat(count) { panic("a wrong reply to the largest job") }
}

// Each machine has a length of its own, so a reply that went to another would be noticed.
fn try_many_machines(port: net.Port) {
  replies = exchange(port, List.filled_by(200, id => "MARK W101 {200 + id} 400\n".repeat(500)))
  for id, reply in replies {
    if reply != markers_at("34.0 {166 + id}.0").repeat(500) {
      panic("a wrong reply for machine {id}")
    }
  }
}

fn try_the_longest_wire_with_zones(port: net.Port) {
  start = Clock.monotonic()
  replies = exchange(port, [longest_search_request])
  if Clock.monotonic() - start > 2s { panic("the longest wire with zones took over 2 s") }

  lines = replies[0].lines()
  if lines[0] != "OK {lines.size - 1} 13.2" { panic("a wrong header: {lines[0]}") }

  // These are in tenths of a millimeter.
  centers = lines[1..].map(line => {
    line.trim_suffix(" A VF435").replace(".", "").to_int() else panic("a wrong line: {line}")
  })

  for gap in [centers[0] - 66, 10_000_000 - (centers[centers.size - 1] + 66)] {
    if gap < 0 or gap + 132 > 750 { panic("an end has no whole marker within 75 mm") }
  }

  for i, center in centers {
    if i > 0 and not (132 <= center - centers[i - 1] <= 150) { panic("a wrong step to {center}") }
    if zone_starts.any(from => center + 66 > 10 * from and center - 66 < 10 * (from + 1)) {
      panic("the marker at {center} is in a zone")
    }
  }
}

// The short wire is held up if its wait is noticeable, and is much of the time that the searches
// take.
fn try_a_short_wire_among_long_searches(port: net.Port) {
  planners = List.filled_by(30, _ => client.connect(port))
  start = Clock.monotonic()
  for planner in planners { client.write(planner, longest_search_request) }

  if exchange(port, ["MARK W101 100 400 AVOID 0-30\n"])[0] != markers_at("39.0 66.0") {
    panic("a wrong reply for the short wire")
  }

  short_wait = Clock.monotonic() - start
  for planner in planners {
    if client.read_start(planner, 16).is_empty() { panic("a reply didn't begin") }
  }

  if short_wait > max(250ms, (Clock.monotonic() - start) / 3) {
    panic("the searches held up another machine")
  }
}

// Whether the reply to a request begins with these bytes. It doesn't wait for the rest.
fn reply_begins(machine: net.Conn, request: Str, expected: Str) -> Bool {
  client.write(machine, request)
  client.read_start(machine, expected.size) == expected
}

fn ask_from_1000_machines(port: net.Port, job: Str) -> List<net.Conn> {
  machines = List.filled_by(1000, _ => client.connect(port))
  for machine in machines { client.write(machine, job) }

  machines
}

// The wire of the machine that stays is long enough to take its turn with the others' searches.
fn try_a_long_wire_after_machines_have_gone(port: net.Port) {
  stays = client.connect(port)
  if not reply_begins(stays, short_request, short_reply) { panic("a wrong reply") }

  others = ask_from_1000_machines(port, longest_search_request)
  _ = tasks.sleep(200ms)
  for other in others { net.reset(other) }

  start = Clock.monotonic()
  if not reply_begins(stays, "MARK W101 101000 100 AVOID 500-510\n", "OK 1010 18.0\n") {
    panic("a wrong reply after machines had gone")
  }

  if Clock.monotonic() - start > 2s { panic("machines that had gone held up another") }
}

// Whatever the others had asked for, and however far they'd got, a machine that's in line behind
// them is answered once they reset. It has closed its sending side, which mustn't count as going.
fn try_each_way_of_going(port: net.Port) {
  search = longest_search_request
  whole_reply = exchange(port, [search])[0]
  for job in [search.repeat(4), short_request + search, most_markers_request + search] {
    for has_finished_sending in [false, true] {
      others = ask_from_1000_machines(port, job)
      if has_finished_sending {
        for other in others { Net.shutdown(other) }
      }

      stays = client.send_job(port, search)
      _ = tasks.sleep(600ms)
      for other in others { net.reset(other) }

      start = Clock.monotonic()
      reply = client.read_to_end(stays)
      if reply != whole_reply { panic("a machine that hadn't gone lost its reply") }
      if Clock.monotonic() - start > 2s { panic("machines that had gone held up one in line") }
    }
  }
}

// Asks for 60 MB of replies, which is more than the system holds, and reads only their start.
fn stall_in_a_reply(port: net.Port) -> net.Conn {
  stalled = client.connect(port)
  client.write(stalled, most_markers_request.repeat(50))

  if client.read_start(stalled, 16).is_empty() { panic("the reply didn't begin") }
  stalled
}

// Ends a job whose replies are too large to arrive unread, yet small enough for the system to hold.
fn pause_after_a_job(port: net.Port) -> net.Conn { client.send_job(port, "MARK A 200000 14\n") }

fn main() {
  server = built_server.start()
  port = server.port

  // This comes first, since after other searches the runtime may let a short one jump the line.
  try_a_long_wire_after_machines_have_gone(port)

  try_the_largest_reply(port)
  try_the_longest_label(port)
  try_the_largest_backlog(port)
  try_many_machines(port)
  try_the_longest_wire_with_zones(port)
  try_a_short_wire_among_long_searches(port)
  try_each_way_of_going(port)

  // These connections stay open until main ends, so the server has to give up on them.
  _paused = pause_after_a_job(port)
  _stalled = stall_in_a_reply(port)
  server.stop()
}
