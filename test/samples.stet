// Sample requests, and the replies that they get under README.md's sample key.
//
// The tests in src/ and the scripts share these. None of them is taken from the code.

pub const sample_key = "000102030405060708090a0b0c0d0e0f"
pub const bom = "\u{feff}"

// A wire that gets one marker, and another like it.
pub const short_request = "MARK W101 35 400\n"
pub const short_reply = "OK 1 18.0\n17.5 W101 F8D19\n"
pub const second_request = "MARK W102 35 400\n"
pub const second_reply = "OK 1 18.0\n17.5 W102 HANEV\n"

// A wire of one meter, which gets four.
pub const meter_request = "MARK W101 1000 400\n"
pub const meter_reply = markers_at("34.0 344.7 655.4 966.0")

// The longest wire, with the narrowest marker at its smallest pitch, has the most markers.
pub const most_markers_request = "MARK A 1000000 14\n"

// This has the most markers of any wire whose markers move, so the server holds the most for it.
pub const most_memory_request = "MARK A 1000000 14 AVOID 0-61\n"

// The search takes longest with the most markers, and with all its zones near the start. These
// zones are 1 mm long, which is the most that the pitch can cross.
pub const zone_starts = List.filled_by(16, i => 1000 * (i + 1))
const zones = zone_starts.map(from => "{from}-{from + 1}").join(" ")
pub const longest_search_request = "MARK A 1000000 15 AVOID {zones}\n"

// The errors that close a connection.
pub const unknown_command_line = "ERR unknown_command expected MARK LABEL LENGTH PITCH\n"
pub const too_long_line = "ERR line_too_long a line is at most 1024 bytes\n"
pub const no_newline_line = "ERR no_newline the last line has no newline\n"
pub const busy_line = "ERR busy the server is full, so try again later\n"

// The reply that has a marker at each of these centers. It's W101's unless another is given.
pub fn markers_at(centers: Str, width: Str = "18.0", text: Str = "W101 F8D19") -> Text {
  lines = centers.words().map(center => "{center} {text}\n")
  "OK {lines.size} {width}\n" + lines.join("")
}
