// The codes that students join a class with. A code is copied from a board, so it has no letters
// that look like digits, and its case and punctuation don't matter.

const alphabet = "23456789ABCDEFGHJKLMNPQRSTUVWXYZ"
const length = 8

// Makes a code from the end of an id that `tx.new_id` gave, which is the part that can't be
// guessed.
pub fn from_id(id: Str) -> Text {
  var bits = id[id.size - 10..].parse_digits(16) else panic("an id is hexadecimal")
  var code = ""
  for _ in 0..length {
    code.push(alphabet[bits % alphabet.size])
    bits /= alphabet.size
  }

  tidy(code)
}

// Writes a code the way that it's saved and shown.
pub fn tidy(typed: Str) -> Text {
  var code = ""
  for byte in typed.upper_ascii().bytes {
    if byte is not ('0'..='9' | 'A'..='Z') { continue }
    if code.size == length / 2 { code.push('-') }
    code.push(byte)
  }

  code
}

expect from_id("00000000000000000000000000000021") == "3322-2222"
expect from_id("0000000000000000000000ffffffffff") == "ZZZZ-ZZZZ"
expect tidy(each("k7qm2x9d", " K7QM-2X9D ", "k7 qm – 2x 9d")) == "K7QM-2X9D"
