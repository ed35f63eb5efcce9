// The names of a hunt's secrets, and how they're spelled in a link's digits.
import unicode
import ./digits { Digit, Reader, end }

// A character is what a reader would call one, such as a letter with its accents, or an emoji.
const max_characters = 20

// One character can have any number of accents, and a link can't. This is room for 20 of the
// longest emoji.
pub const max_digits = 360

pub type Name = Text where spelled(it).size <= max_digits

// As much of what was typed as a name can hold.
pub fn fitted(typed: Str) -> Name {
  for count in reverse 1..=max_characters {
    if Name.of(unicode.first_graphemes(typed, count)) is some(name) { return name }
  }

  ""
}

// What the page calls a secret. `place` counts from 0.
pub fn shown(name: Str, place: Int) -> Text {
  is_blank = unicode.trim_where(name, is_unseen).is_empty()
  if is_blank { "secret {place + 1}" } else { unicode.trim(name) }
}

fn is_unseen(letter: Char) -> Bool {
  unicode.is_default_ignorable(letter) or unicode.trim("{letter}").is_empty()
}

// A letter's first digit says how many it has. Most have three. The joiners, skin tones and flag
// tags that long emoji are made of have one, and the rarest letters have five.
const first_joiner = 32
const rare = 49

const joiners: [Int; 17] = [
  0x200d, 0xfe0f, 0x1f3fb, 0x1f3fc, 0x1f3fd, 0x1f3fe, 0x1f3ff, 0xe0062, 0xe0063, 0xe0065, 0xe0067,
  0xe006c, 0xe006e, 0xe0073, 0xe0074, 0xe0077, 0xe007f,
]

pub fn spelled(name: Str) -> List<Digit> { name.chars.list().flat_map(spelled_letter) }

fn spelled_letter(letter: Char) -> List<Digit> {
  claim result.size > 0 and result[0] != end

  code = Int(letter)
  if joiners.find(code) is some(place) { return [Digit(first_joiner + place)] }
  if code < first_joiner * 4096 { return [Digit(code / 4096)] + digits.pair(code % 4096) }
  [Digit(rare)] + digits.pair(code / 4096) + digits.pair(code % 4096)
}

// Reads a name, and the end after it.
pub fn read(edit reader: Reader) -> Name? {
  var name = ""
  while not reader.skip_end() {
    first = try reader.next()
    code = if first < first_joiner {
      Int(first) * 4096 + try reader.pair()
    } else if first == rare {
      (try reader.pair()) * 4096 + try reader.pair()
    } else {
      try joiners.get(Int(first) - first_joiner)
    }

    name.push_char(try Char.of(u32(code)))
  }

  fitted(name)
}

// No two names have the same spelling, whatever comes after them.
pub proof fn reads_one_way(a: Name, b: Name, after_a: [Digit], after_b: [Digit]) {
  require spelled(a) + [end] + after_a == spelled(b) + [end] + after_b
  claim a == b and after_a == after_b

  letters_read_one_way(a.chars.list(), b.chars.list(), after_a, after_b)
  unicode.utf8_round_trips_text(a)
  unicode.utf8_round_trips_text(b)
}

proof fn letters_read_one_way(a: [Char], b: [Char], after_a: [Digit], after_b: [Digit]) {
  require a.flat_map(spelled_letter) + [end] + after_a
    == b.flat_map(spelled_letter) + [end] + after_b
  claim a == b and after_a == after_b

  prove if a.size > 0 {
    a.flat_map(spelled_letter) == spelled_letter(a[0]) + a[1..].flat_map(spelled_letter)
  }

  prove if b.size > 0 {
    b.flat_map(spelled_letter) == spelled_letter(b[0]) + b[1..].flat_map(spelled_letter)
  }

  if a.size > 0 and b.size > 0 {
    (rest_a, rest_b) = (
      a[1..].flat_map(spelled_letter) + [end] + after_a,
      b[1..].flat_map(spelled_letter) + [end] + after_b,
    )
    letter_reads_one_way(a[0], b[0], rest_a, rest_b)
    letters_read_one_way(a[1..], b[1..], after_a, after_b)
  }
}

// No letter's spelling is the start of another's, which is why a name reads only one way.
proof fn letter_reads_one_way(a: Char, b: Char, after_a: [Digit], after_b: [Digit]) {
  require spelled_letter(a) + after_a == spelled_letter(b) + after_b
  claim a == b and after_a == after_b
}
