// Reads requests and words replies. README.md describes the protocol.
import ./layout
import ./marker { Label, Marker, max_label_size }
import ./reply_spec
import ./wire { Distance, Wire, Zone, max_distance_mm, tenths_per_mm }

pub const max_line_size = 1024
const max_zones = 16
const byte_order_mark = "\u{feff}"

pub data Request { label: Label, length: Distance, pitch: Distance, zones: List<Zone> = [] }

pub fn Request.wire(self, marker: Marker) -> Wire {
  // The reply's spec calls this too, so a slip here would otherwise change both.
  claim result.length == @length and result.pitch == @pitch and result.zones == @zones
  claim result.width == marker.width

  Wire { length: @length, pitch: @pitch, width: marker.width, zones: @zones }
}

// Returns the part of a line that holds its request, or none if the line is blank.
//
// A job file may begin with a byte order mark. Files get joined together, so any line may.
pub fn request_text(line: [u8]) -> [u8]? {
  claim (result is none) == reply_spec.is_blank(line)
  claim if result is some(text) { text == reply_spec.content(line) }

  text = line.strip_prefix(byte_order_mark) else line
  if text.words().first() is none { none } else { text }
}

pub type BadRequest = unknown_command | bad_fields | bad_label | bad_length | bad_pitch | bad_zone

pub fn parse_request(line: [u8]) -> Request {
  spec words = line.word_list()

  // A line is rejected only if it has a problem, and the error names the first one.
  claim fails == (first_problem(words) is not none)
  claim if fails problem { first_problem(words) == some(problem) }

  // The request holds just what the line says, with its millimeters as tenths.
  claim if succeeds {
    result.label.bytes == words[1]
      and result.length == 10 * value_of_digits(words[2], 10)
      and result.pitch == 10 * value_of_digits(words[3], 10)
  }

  // It has a zone for each word after AVOID, and no others.
  claim if succeeds {
    result.zones.size == max(words.size - 5, 0)
      and every i, zone in result.zones { spells_zone(words[5 + i], zone) }
  }

  fields = line.words().list()
  match fields {
    ["MARK", label, length, pitch] => parse_fields(label, length, pitch)
    ["MARK", label, length, pitch, "AVOID", ..] => {
      request = parse_fields(label, length, pitch)
      zones = parse_zones(fields[5..], request.length) else fail BadRequest.bad_zone
      Request { ..request, zones }
    }
    ["MARK", ..] => fail BadRequest.bad_fields
    else => fail BadRequest.unknown_command
  }
}

// What README.md says a request is. It spells out the limits, so that a slip in a constant or a
// type can't change it too.
spec fn first_problem(words: [List<u8>]) -> BadRequest? {
  if words.size == 0 or words[0] != "MARK".bytes { return :unknown_command }
  has_zones = words.size >= 5 and words[4] == "AVOID".bytes
  if words.size != 4 and not has_zones { return :bad_fields }
  if not is_label(words[1]) { return :bad_label }
  if not is_distance(words[2]) { return :bad_length }
  if not is_distance(words[3]) { return :bad_pitch }
  if has_zones and not are_zones(words[5..], value_of_digits(words[2], 10)) { return :bad_zone }
  none
}

spec fn is_label(word: [u8]) -> Bool {
  1 <= word.size <= 32 and every c in word { '!' <= c <= '~' }
}

spec fn is_number(word: [u8]) -> Bool {
  word.size >= 1 and every c in word { '0' <= c <= '9' }
}

spec fn is_distance(word: [u8]) -> Bool {
  is_number(word) and 1 <= value_of_digits(word, 10) <= 1_000_000
}

spec fn are_zones(words: [List<u8>], length_mm: Int) -> Bool {
  1 <= words.size <= 16 and every word in words { is_zone(word, length_mm) }
}

spec fn is_zone(word: [u8], length_mm: Int) -> Bool {
  hyphen = word.find('-') else return false
  (from, to) = (word[..hyphen], word[hyphen + 1..])
  is_number(from)
    and is_number(to)
    and value_of_digits(from, 10) < value_of_digits(to, 10) <= length_mm
}

spec fn spells_zone(word: [u8], zone: Zone) -> Bool {
  word.find('-') is some(hyphen)
    and zone.from == 10 * value_of_digits(word[..hyphen], 10)
    and zone.to == 10 * value_of_digits(word[hyphen + 1..], 10)
}

fn parse_fields(label: [u8], length: [u8], pitch: [u8]) -> Request {
  Request {
    label: parse_label(label) else fail BadRequest.bad_label,
    length: parse_distance(length) else fail BadRequest.bad_length,
    pitch: parse_distance(pitch) else fail BadRequest.bad_pitch,
  }
}

fn parse_label(word: [u8]) -> Label? { Label.of(try word.utf8()) }

fn parse_distance(word: [u8]) -> Distance? {
  mm = try word.parse_digits(10)
  if 1 <= mm <= max_distance_mm { mm * tenths_per_mm } else { none }
}

fn parse_zones(words: [[u8]], length: Distance) -> List<Zone>? {
  if words.is_empty() or words.size > max_zones { return none }

  var zones = List<Zone>()
  for word in words { zones.push(try parse_zone(word, length)) }
  zones
}

fn parse_zone(word: [u8], length: Distance) -> Zone? {
  (from_word, to_word) = word.cut('-')
  from_mm = try from_word.parse_digits(10)
  to_mm = try (try to_word).parse_digits(10)
  if from_mm >= to_mm or to_mm > length / tenths_per_mm { return none }

  Zone { from: from_mm * tenths_per_mm, to: to_mm * tenths_per_mm }
}

// The first line of a reply, which says how many marker lines follow.
pub fn header_line(count: Int, marker: Marker) -> Text {
  claim result.bytes == reply_spec.header_line(count, marker.width)

  "OK {count} {format_mm(marker.width)}\n"
}

pub fn marker_line(center: Int, marker: Marker) -> Text {
  proved require center >= 0
  claim result.bytes == reply_spec.marker_line(center, marker.text)

  "{format_mm(center)} {marker.text}\n"
}

fn format_mm(tenths: Int) -> Text { "{tenths / tenths_per_mm}.{tenths % tenths_per_mm}" }

fn error_line(code: Str, message: Str) -> Text { "ERR {code} {message}\n" }

pub fn bad_request_line(problem: BadRequest) -> Text {
  claim result.bytes == reply_spec.rejection(problem)

  error_line(problem.name, match problem {
    :unknown_command | :bad_fields => "expected MARK LABEL LENGTH PITCH"
    :bad_label => "a label is 1 to {max_label_size} printable ASCII characters"
    :bad_length => "a length is a whole number of mm from 1 to {max_distance_mm}"
    :bad_pitch => "a pitch is a whole number of mm from 1 to {max_distance_mm}"
    :bad_zone => "expected 1 to {max_zones} zones FROM-TO, in whole mm on the wire"
  })
}

pub fn refusal_line(refusal: layout.Refusal, marker: Marker) -> Text {
  claim result.bytes == reply_spec.refusal(refusal, marker.width)

  error_line(refusal.name, "the marker is {format_mm(marker.width)} mm wide")
}

// The errors that end a connection without answering a whole line.
pub type ClosingError = line_too_long | no_newline | busy

pub fn closing_line(error: ClosingError) -> Text {
  error_line(error.name, match error {
    :line_too_long => "a line is at most {max_line_size} bytes"
    :no_newline => "the last line has no newline"
    :busy => "the server is full, so try again later"
  })
}
