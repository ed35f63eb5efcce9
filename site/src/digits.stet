// A link is written in digits from 0 to 63, each of which is one character of its address.

pub type Digit = u8 where it < 64
pub type Pair = Int where 0 <= it < 4096

pub fn pair(number: Pair) -> List<Digit> { [Digit(number / 64), Digit(number % 64)] }

pub type Reader { rest: [Digit] }

pub fn Reader.new(all: [Digit]) -> Reader { Reader { rest: all } }

pub fn Reader.next(edit self) -> Digit? {
  first = try @rest.first()
  @rest = @rest[1..]
  first
}

pub fn Reader.pair(edit self) -> Pair? { Int(try @next()) * 64 + Int(try @next()) }
