// Sample requests, and the replies that they get under README.md's sample key.
//
// The tests in src/ and the scripts share these. None of them is taken from the code.

pub const sample_key = "000102030405060708090a0b0c0d0e0f"
pub const bom = "\u{feff}"

// A wire that gets one marker, and another like it.
pub const short_request = "MARK W101 35 400\n"
pub const short_reply = "OK 1 18.0\n17.5 W101 F8D19\n"
pub const second_request = "MARK W102 35 400\n"
pub const second_reply = "OK 1 18.0\n17.5 W102 HANEV\n"

// A wire of one meter, which gets four.
pub const meter_request = "MARK W101 1000 400\n"
pub const meter_reply = markers_at("34.0 344.7 655.4 966.0")

// The errors that close a connection.
pub const unknown_command_line = "ERR unknown_command expected MARK LABEL LENGTH PITCH\n"
pub const too_long_line = "ERR line_too_long a line is at most 1024 bytes\n"
pub const no_newline_line = "ERR no_newline the last line has no newline\n"
pub const busy_line = "ERR busy the server is full, so try again later\n"

// The reply that has a marker at each of these centers. It's W101's unless another is given.
pub fn markers_at(centers: Str, width: Str = "18.0", text: Str = "W101 F8D19") -> Text {
  lines = centers.words().map(center => "{center} {text}\n")
  "OK {lines.size} {width}\n" + lines.join("")
}
