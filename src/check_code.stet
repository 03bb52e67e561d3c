// The check code that follows the label on a marker.
//
// Scanners work out the same code, and wires stay installed for decades. So nothing here may change
// in a way that gives any label another code.
import codec
import siphash

// Crockford's base 32, which leaves out the letters that are easily misread: I, L, O and U.
const alphabet = "0123456789ABCDEFGHJKMNPQRSTVWXYZ"
const bits_per_character = 5
pub const code_size = 5

pub type ShopKey { bytes: [u8; 16] }

// Whether the text is this key in hex: two digits for each byte, in order, the high one first.
pub spec fn ShopKey.is_spelled_by(self, text: [u8]) -> Bool {
  text.size == 32 and every at in 0..16 {
    @bytes[at] == 16 * digit_of(text[2 * at]) + digit_of(text[2 * at + 1])
  }
}

// Returns none unless the text is exactly 32 hex digits.
pub fn ShopKey.from_hex(text: Str) -> ShopKey? {
  claim (result is not none)
    == (text.size == 32 and every c in text.bytes { c is '0'..='9' | 'a'..='f' | 'A'..='F' })
  claim if result is some(key) { key.is_spelled_by(text) }

  decoded = try codec.from_hex(text)
  if decoded.size != 16 { return none }

  var bytes: [u8; 16] = [0; 16]
  for at, byte in decoded { bytes[at] = byte }
  ShopKey { bytes }
}

// Returns the low 25 bits of the label's SipHash-2-4, with the most significant character first.
pub fn ShopKey.code_for(self, label: Str) -> Text {
  // This repeats the constants on purpose, so that changing one breaks the proof.
  claim result.size == 5
  claim every at in 0..5 {
    result[at]
      == "0123456789ABCDEFGHJKMNPQRSTVWXYZ"[
        Int((siphash.siphash_spec(@bytes[..], label.bytes, 2, 4) >> (20 - 5 * at)) & 31)
      ]
  }

  hash = siphash.siphash(@bytes, label.bytes)
  var code = ""
  for place in reverse 0..code_size {
    digit = (hash >> (place * bits_per_character)) % 32
    code.push(alphabet[Int(digit)])
  }

  code
}
