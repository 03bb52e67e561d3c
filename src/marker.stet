// What's printed on a wire, and how much room it takes.
import ./check_code { ShopKey, code_size }
import ./layout

pub const max_label_size = 32

// These are in tenths of a millimeter. The clear space keeps adjacent markers' text apart.
const character_width = 16
const clear_space = 10

// The longest label, a space and the check code, with the clear space at each side: 62.8 mm.
const max_width = (max_label_size + 1 + code_size) * character_width + 2 * clear_space

// How much of the wire one marker covers.
pub type Width = Int where 0 < it <= max_width and it % 2 == 0

pub type Label = Text where 1 <= it.size <= max_label_size and it.bytes.all(c => c is '!'..='~')

pub data Marker { text: Text, width: Width }

pub fn Marker.new(label: Label, key: ShopKey) -> Marker {
  // A marker has its label, a space and that label's own check code.
  claim result.text.bytes == label.bytes + [' '] + key.code_for(label).bytes

  // The room that's set aside is enough for all that's printed: 1.6 mm a character, and 2 mm clear.
  claim result.width == 16 * result.text.size + 20

  // The bare ends are 25 mm, less 1.6 mm for each character of the label past 24.
  claim layout.wanted_bare(result.width) == 250 - 16 * max(label.size - 24, 0)

  text = "{label} {key.code_for(label)}"
  Marker { text, width: text.size * character_width + 2 * clear_space }
}

// Whether the text is a label, one space and the code that this key gives that label.
pub fn is_marker_text(text: Str, key: ShopKey) -> Bool {
  claim result == any label: Label {
    text.bytes == label.bytes + [' '] + key.code_for(label).bytes
  }

  label = Label.of(text.cut(' ').0) else return false
  Marker(label, key).text == text
}
