// A link is written in digits from 0 to 63, each of which is one character of its address.

pub type Digit = u8 where it < 64
pub type Pair = Int where 0 <= it < 4096

// This ends a list of marks or of letters, so none of those begins with it.
pub const end: Digit = 63

const alphabet = "ABCDEFGHIJKLMNOPQRSTUVWXYZabcdefghijklmnopqrstuvwxyz0123456789-_"

pub fn pair(number: Pair) -> List<Digit> { [Digit(number / 64), Digit(number % 64)] }

pub fn written(all: [Digit]) -> Text { Text.of(all.map(character_of)) }

pub fn from_text(text: Str) -> List<Digit>? {
  var all = List<Digit>()
  for byte in text.bytes { all.push(try Digit.of(try alphabet.find(byte))) }
  all
}

fn character_of(digit: Digit) -> Ascii { Ascii(alphabet[digit]) }

pub type Reader { pub readonly rest: [Digit] }

pub fn Reader.new(all: [Digit]) -> Reader { Reader { rest: all } }

pub fn Reader.next(edit self) -> Digit? {
  first = try @rest.first()
  @rest = @rest[1..]
  first
}

pub fn Reader.pair(edit self) -> Pair? { Int(try @next()) * 64 + Int(try @next()) }

// Returns whether it was at an `end`.
pub fn Reader.skip_end(edit self) -> Bool { @rest.first() == end and @next() is not none }

pub proof fn reads_one_way(a: [Digit], b: [Digit]) {
  require written(a) == written(b)
  claim a == b
}

pub proof fn is_read_by_place(a: [Digit], b: [Digit], place: Size) {
  require place < a.size and place < b.size
  claim (written(a)[place] == written(b)[place]) == (a[place] == b[place])
}
