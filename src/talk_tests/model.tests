// Judges replies as text, by README.md's rules. It takes only the check code from the program, and
// check_code.tests has known answers for that.
import /test/samples { sample_key }
import ../check_code { ShopKey }

// A wire without zones, as a machine asks for it.
pub data MarkRequest { label: Text, length_mm: Int, pitch_mm: Int }

pub fn MarkRequest.line(self) -> Text { "MARK {@label} {@length_mm} {@pitch_mm}\n" }

pub fn job_text(wires: [MarkRequest]) -> Text { wires.map(wire => wire.line()).join("") }

// Its reply is about 190 KB, which is more than the network holds for a machine that doesn't read.
pub const long_wire = MarkRequest { label: "REEL", length_mm: 200_000, pitch_mm: 18 }

// Reads millimeters with one decimal place, such as "17.5", as tenths.
pub fn tenths(text: Str) -> Int {
  expect text.size >= 3 and text[text.size - 2] == '.'
  text.replace(".", "").to_int() else panic("not a measurement: {text}")
}

// Expects that `received` is a right reply to each wire, in order, and nothing else.
pub fn expect_replies(received: Str, wires: [MarkRequest]) {
  lines = received.lines()
  var at = 0
  for wire in wires { at += expect_reply(lines[at..], wire) }
  expect at == lines.size and received.ends_with("\n")
}

// Expects that the lines begin with a right reply to the wire, and returns its number of lines.
fn expect_reply(lines: [Str], wire: MarkRequest) -> Int {
  key = ShopKey.from_hex(sample_key) else panic("the sample key isn't valid")
  text = "{wire.label} {key.code_for(wire.label)}"
  width = 16 * text.size + 20
  length = wire.length_mm * 10
  pitch = wire.pitch_mm * 10
  bare_beside_two = (length - 2 * width) / 2
  far_edge_of_one = length / 2 + width / 2
  gets_one = bare_beside_two < 250 and far_edge_of_one <= 750

  ["OK", count_word, width_word] = lines[0].words().list() else {
    if length < width {
      expect lines[0].starts_with("ERR wire_too_short ")
    } else if pitch < width {
      expect lines[0].starts_with("ERR pitch_too_small ") and not gets_one
    } else {
      // Even as many markers as fit on the wire can't come within 75 mm of both ends.
      most = length / width
      farthest_center = 750 - width / 2 + (most - 1) * pitch
      expect lines[0].starts_with("ERR no_room ") and not gets_one and wire.label.size > 24
      expect farthest_center - width / 2 < length - 750
    }

    return 1
  }

  count = count_word.to_int() else panic("not a count: {count_word}")
  expect tenths(width_word) == width
  centers = lines[1..count + 1].map(line => {
    (center, printed) = line.cut(' ')
    expect printed == text
    tenths(center)
  })

  if gets_one { expect centers == [length / 2] } else { expect count >= 2 }
  expect centers.all(center => width / 2 <= center <= length - width / 2)
  expect centers[0] + width / 2 <= 750
  expect centers[count - 1] - width / 2 >= length - 750
  for i in 1..count { expect width <= centers[i] - centers[i - 1] <= pitch }
  expect centers[0] == length - centers[count - 1]
  wanted_bare = 250 - 16 * max(wire.label.size - 24, 0)
  if count >= 2 { expect_even_spacing(centers, width, pitch, wanted_bare) }
  count + 1
}

// Expects even steps, which leave this much bare unless they can't be any longer, or any shorter.
fn expect_even_spacing(centers: [Int], width: Int, pitch: Int, wanted_bare: Int) {
  steps = List.filled_by(centers.size - 1, i => centers[i + 1] - centers[i]).sorted()
  (shortest, longest) = (steps[0], steps[steps.size - 1])
  expect longest - shortest <= 1

  bare = centers[0] - width / 2
  if bare > wanted_bare { expect shortest == pitch }
  if bare < wanted_bare { expect longest == width }
}
