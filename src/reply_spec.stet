// The bytes of each reply, as README.md describes them. Only claims use this.
//
// It shares no wording or formatting with protocol.stet, so that one slip can't change both.
import ./check_code { ShopKey }
import ./layout { Refusal }
import ./marker { Marker }
import ./placement { Placement }
import ./protocol { BadRequest, Request }

// What's left of a line without the one byte order mark that it may begin with.
pub spec fn content(line: [u8]) -> [u8] {
  has_mark = line.size >= 3 and line[0] == 0xef and line[1] == 0xbb and line[2] == 0xbf
  if has_mark { line[3..] } else { line }
}

pub spec fn is_blank(line: [u8]) -> Bool { content(line).word_list().size == 0 }

// The whole reply to a line. The claims on `parse_request`, `Marker.new` and `place` say what
// those give.
pub spec fn reply(line: [u8], key: ShopKey) -> [u8] {
  if is_blank(line) { return [] }

  request = protocol.parse_request(content(line)) catch problem { return rejection(problem) }
  answer(request, key)
}

pub spec fn answer(request: Request, key: ShopKey) -> [u8] {
  printed = Marker(request.label, key)
  places = placement.place(request.wire(printed)) catch why { return refusal(why, printed.width) }

  markers(places, printed, places.count())
}

// A byte order mark before a line never changes its reply.
pub proof fn byte_order_mark_changes_nothing(line: [u8], marked: [u8], key: ShopKey) {
  require marked == [0xef, 0xbb, 0xbf] + line, content(line) == line

  claim reply(marked, key) == reply(line, key)
}

// The key shows only through the check code of the label that was asked for. Two keys give a line
// the same reply, unless it's a wire that gets markers and they give its label different codes.
pub proof fn key_shows_only_in_the_code(line: [u8], key: ShopKey, other_key: ShopKey) {
  claim if reply(line, key) != reply(line, other_key) {
    protocol.parse_request(content(line)) returns request
      and placement.place(request.wire(Marker(request.label, key))) succeeds
      and key.code_for(request.label) != other_key.code_for(request.label)
  }
}

spec fn millimeters(tenths: Int) -> [u8] {
  signed_decimal(tenths / 10) + ".".bytes + signed_decimal(tenths % 10)
}

// A machine that reads a measurement gets the right tenth: there's one digit after the point, and
// with the number before the point it makes up the measurement.
pub proof fn measurement_reads_back(tenths: Int) {
  require 0 <= tenths <= 10_000_000

  spec text = millimeters(tenths)
  spec point = text.size - 2

  claim text[point] == '.' and '0' <= text[point + 1] <= '9'
  claim parsed_int(text[..point]) is some(mm) and 10 * mm + digit_of(text[point + 1]) == tenths
}

pub spec fn header_line(count: Int, width: Int) -> [u8] {
  "OK ".bytes + signed_decimal(count) + " ".bytes + millimeters(width) + "\n".bytes
}

pub spec fn marker_line(center: Int, text: [u8]) -> [u8] {
  millimeters(center) + " ".bytes + text + "\n".bytes
}

// The header, and then a line for each of the first `count` positions, in order.
pub spec fn markers(places: Placement, printed: Marker, count: Int) -> [u8] {
  require 0 <= count <= places.count()

  if count == 0 { return header_line(places.count(), printed.width) }
  markers(places, printed, count - 1) + marker_line(places.center(count - 1), printed.text)
}

pub spec fn refusal(why: Refusal, width: Int) -> [u8] {
  start = match why {
    :wire_too_short => "ERR wire_too_short the marker is "
    :pitch_too_small => "ERR pitch_too_small the marker is "
    :no_room => "ERR no_room the marker is "
  }

  start.bytes + millimeters(width) + " mm wide\n".bytes
}

pub spec fn rejection(problem: BadRequest) -> [u8] {
  match problem {
    :unknown_command => "ERR unknown_command expected MARK LABEL LENGTH PITCH\n"
    :bad_fields => "ERR bad_fields expected MARK LABEL LENGTH PITCH\n"
    :bad_label => "ERR bad_label a label is 1 to 32 printable ASCII characters\n"
    :bad_length => "ERR bad_length a length is a whole number of mm from 1 to 1000000\n"
    :bad_pitch => "ERR bad_pitch a pitch is a whole number of mm from 1 to 1000000\n"
    :bad_zone => "ERR bad_zone expected 1 to 16 zones FROM-TO, in whole mm on the wire\n"
  }
}
