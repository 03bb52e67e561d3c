// How the bytes of a job are read as lines: blank ones, byte order marks, and a last line that's
// cut off.
import fake_net
import test_peers { Step }
import /test/samples {
  bom, no_newline_line, second_reply, second_request, short_reply, short_request, too_long_line,
  unknown_command_line,
}
import ./clients { Outcome, machine, run_machines, write_then_read }

with fake_net

// A line of a job file, as any editor might save it. With no wire, it's blank.
data JobLine { has_bom: Bool, before: Spacing, wire: JobWire?, after: Spacing }

table Spacing | text: Str {
  nothing     | ""
  space       | " "
  tab         | "\t"
  cr          | "\r"
  mixed       | " \u{c}\t\r"
}

table JobWire | request: Str       | reply: Str {
  first       | "MARK W101 35 400" | short_reply
  second      | "MARK W102 35 400" | second_reply
  refused     | "MARK W101 17 400" | "ERR wire_too_short the marker is 18.0 mm wide\n"
  unfinished  | "MARK W101 35"     | "ERR bad_fields expected MARK LABEL LENGTH PITCH\n"
}

fn JobLine.text(self) -> Text {
  "{if @has_bom { bom } else { "" }}{@before.text}{@wire?.request else ""}{@after.text}"
}

test "a request that arrives a byte at a time gets the same reply" {
  steps = "MARK W101 35 400\r\n".char_list().map(c => test_peers.send(100, "{c}"))
  expect run_machines([machine("slow", steps)])["slow"].text == short_reply
}

test "a label may be one of the protocol's words" {
  expect write_then_read("MARK AVOID 35 400\nMARK MARK 35 400\nMARK\u{c}W101\r0035\t0400\n")
    == "OK 1 19.6\n17.5 AVOID A69AW\nOK 1 18.0\n17.5 MARK EPK3Q\n" + short_reply
}

test "a line with several problems gets the first" {
  job = "MARK Wé 0 0 X\nMARK Wé 0 0 AVOID 9\nMARK W101 0 0 AVOID 9\nMARK W101 17 1\n"
  expect write_then_read(job + short_request)
    == "ERR bad_fields expected MARK LABEL LENGTH PITCH\n"
      + "ERR bad_label a label is 1 to 32 printable ASCII characters\n"
      + "ERR bad_length a length is a whole number of mm from 1 to 1000000\n"
      + "ERR wire_too_short the marker is 18.0 mm wide\n"
      + short_reply
}

test "a blank line gets no reply, and the job goes on" {
  expect write_then_read("\nMARK W101 35 400\n\n \t\r\nMARK W102 35 400\r\n\r\n")
    == short_reply + second_reply
  expect write_then_read("\n\n") == ""
}

test "one byte order mark is ignored at the very start of a line, and nowhere else" {
  (job, replies) = each(
    (bom + short_request + bom + "\r\n" + bom + second_request, short_reply + second_reply),
    (bom + bom + short_request, unknown_command_line),
    (" " + bom + short_request, unknown_command_line),
    ("MARK {bom}W101 35 400\n", "ERR bad_label a label is 1 to 32 printable ASCII characters\n"),
  )
  expect write_then_read(job) == replies
}

test "a byte order mark counts toward the 1024 bytes, which limit a blank line too" {
  expect write_then_read(bom + "MARK W101 35 400".pad_end(1021) + "\n") == short_reply
  expect write_then_read(bom + each("MARK W101 35 400", "").pad_end(1022) + "\n") == too_long_line
}

test "a blank line or a byte order mark doesn't let HTTP in" {
  expect write_then_read(each("\n", bom) + "GET / HTTP/1.1\r\n" + short_request)
    == unknown_command_line
}

test "each wire of a job gets its reply, in order, however the file is laid out" (
  lines: List<JobLine>,
) {
  job = lines.map(line => line.text() + "\n").join("")
  expect write_then_read(job) == lines.filter_map(line => line.wire?.reply).join("")
}

// Its pitch may have lost a digit, so markers could be in the wrong places.
test "a request that's cut off before its newline gets an error, and no markers" {
  job = each(
    "MARK W101 35 400\nMARK W101 900 40",
    "MARK W101 35 400\nMARK W102 35 400",
    "MARK W101 35 400\r\nMARK W102 35 400\r",
    "MARK W101 35 400\nGET / HTTP/1.1",
  )
  steps = [test_peers.send(0, job), Step { after_ms: each(0, 1000), action: :shutdown }]
  expect run_machines([machine("cut", steps)])["cut"]
    == Outcome { text: short_reply + no_newline_line, end: :ended }
}

test "a last line with no newline gets no error if it's blank, or if the job has already ended" {
  (job, replies) = each(
    ("MARK W101 35 400\n \t", short_reply),
    ("MARK W101 35 400\n\u{feff}", short_reply),
    ("MARK W101 35 400\nHELLO\nMARK W102 35 400", short_reply + unknown_command_line),
    ("GET / HTTP/1.1\r\nHost: x", ""),
  )
  expect write_then_read(job) == replies
}

test "a last line with no newline is too long at the same size as any other" {
  (size, error) = each((1024, no_newline_line), (1025, too_long_line), (1026, too_long_line))
  expect write_then_read("MARK W101 35 400".pad_end(size) + each("", "\r")) == error
}

test "a blank last line with no newline is too long only from 1026 bytes" {
  (size, error) = each((1024, ""), (1025, ""), (1026, too_long_line))
  expect write_then_read(short_request + " ".repeat(size)) == short_reply + error
}

// The job is cut after each byte of its last line in turn, even inside a byte order mark.
test "wherever a job is cut off, no wire goes missing in silence" (
  lines: List<JobLine>,
  last: JobLine,
) {
  whole_lines = lines.map(line => line.text() + "\n").join("")
  replies = lines.filter_map(line => line.wire?.reply).join("")
  last_text = last.text()
  blank_size = JobLine { ..last, wire: none, after: :nothing }.text().size
  for size in 1..=last_text.size {
    is_in_bom = last.has_bom and size < bom.size
    has_word = is_in_bom or (last.wire is not none and size > blank_size)
    expect write_then_read(concat([whole_lines, last_text.bytes[..size]]))
      == replies + if has_word { no_newline_line } else { "" }
  }
}
