// Reads requests and words replies. README.md describes the protocol.
import ./layout { Distance, max_distance_mm, tenths_per_mm }
import ./marker { Label, Marker, max_label_size }

pub data Request { label: Label, length: Distance, pitch: Distance }

pub type BadRequest = unknown_command | bad_fields | bad_label | bad_length | bad_pitch

pub fn parse_request(line: [u8]) -> Request {
  match line.words().list() {
    ["MARK", label, length, pitch] => Request {
      label: parse_label(label) else fail BadRequest.bad_label,
      length: parse_distance(length) else fail BadRequest.bad_length,
      pitch: parse_distance(pitch) else fail BadRequest.bad_pitch,
    }
    ["MARK", ..] => fail BadRequest.bad_fields
    else => fail BadRequest.unknown_command
  }
}

fn parse_label(word: [u8]) -> Label? { Label.of(try word.utf8()) }

fn parse_distance(word: [u8]) -> Distance? {
  mm = try word.parse_digits(10)
  if 1 <= mm <= max_distance_mm { mm * tenths_per_mm } else { none }
}

// The first line of a reply, which says how many marker lines follow.
pub fn header_line(count: Int, marker: Marker) -> Text { "OK {count} {format_mm(marker.width)}\n" }

pub fn marker_line(center: Int, marker: Marker) -> Text { "{format_mm(center)} {marker.text}\n" }

fn format_mm(tenths: Int) -> Text { "{tenths / tenths_per_mm}.{tenths % tenths_per_mm}" }

pub fn error_line(code: Str, message: Str) -> Text { "ERR {code} {message}\n" }

pub fn bad_request_line(problem: BadRequest) -> Text {
  error_line(problem.name, match problem {
    :unknown_command | :bad_fields => "expected MARK LABEL LENGTH PITCH"
    :bad_label => "a label is 1 to {max_label_size} printable ASCII characters"
    :bad_length => "a length is a whole number of mm from 1 to {max_distance_mm}"
    :bad_pitch => "a pitch is a whole number of mm from 1 to {max_distance_mm}"
  })
}

pub fn refusal_line(refusal: layout.Refusal, marker: Marker) -> Text {
  error_line(refusal.name, "the marker is {format_mm(marker.width)} mm wide")
}
