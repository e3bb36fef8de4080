// How a code is written, as in 7KQ2-M9XD-4HTB-C8WN. Its 80 random bits are too many to guess.

// This is Crockford's alphabet, which leaves out the letters that look like digits.
const alphabet = "0123456789ABCDEFGHJKMNPQRSTVWXYZ"

pub const length = 16

pub fn random() -> Text {
  var code = ""
  for _ in 0..length { code.push_char(Char(alphabet[Random.below(alphabet.size)])) }
  code
}

// Forgives case, spaces and hyphens, and a letter that was typed for the digit that it looks like.
// A link counts as the code that it ends in, whatever site it names.
pub fn normalize(typed: Str) -> Text {
  capitals = typed.upper_ascii()
  var code = ""
  for byte in (capitals.cut_text("/CHECK#").1 else capitals).bytes {
    match byte {
      'O' => code.push('0')
      'I' | 'L' => code.push('1')
      '0'..='9' | 'A'..='Z' => code.push(byte)
      else => {}
    }
  }

  code
}

pub fn in_groups(code: Str) -> Text {
  code.bytes.chunks(4).map(group => group.utf8_lossy()).join("-")
}

expect normalize(" 7kq2–m9xd 4htb-oIl0\n") == "7KQ2M9XD4HTB0110"
expect normalize(alphabet) == alphabet
expect in_groups("7KQ2M9XD4HTBC8WN") == "7KQ2-M9XD-4HTB-C8WN"

test "each new code is different, and reads back from how it's shown" {
  codes = List.filled_by(100, _ => random())
  expect codes.all(code => code.size == 16 and normalize(in_groups(code).lower_ascii()) == code)
  expect Set.of(codes).size == 100 and Set.of(codes.join("").bytes).size == 32
}
