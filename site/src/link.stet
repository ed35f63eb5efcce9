// A hunt, written as the code that ends its link. Links that have been sent have to go on working,
// so the format mustn't change:
//
//     code    length, width, height, seed, a sketch for each secret, checksum
//     sketch  its marks, an end, its name, an end
import crc
import ./digits { Digit, Reader, end, pair }
import ./hunt { Coordinate, Hunt, Mark, Sketch, Stride }
import ./names
import ./tray { Side }

// The digits below `start` are the steps.
const start = 49
const jump = 50
const checksum_size = 6

pub fn to(page: Str, hunt: Hunt) -> Text {
  require hunt.is_within_limits()

  "{page}#{code_of(hunt)}"
}

pub fn code_of(hunt: Hunt) -> Text {
  require hunt.is_within_limits()

  body = pair(hunt.width)
    + pair(hunt.height)
    + pair(hunt.seed / 256)
    + pair(hunt.seed % 256)
    + hunt.sketches.flat_map(spelled_sketch)
  digits.written(sealed(body))
}

// The length shows that a code was cut short, and the checksum that it was changed.
fn sealed(body: [Digit]) -> List<Digit> {
  checked = pair(body.size) + body
  sum = Int(crc.crc32(0, checked.map(digit => u8(digit))))

  // The last digit is a letter, since a message's link often stops short of punctuation.
  checked + pair(sum / 16 % 4096) + pair(sum / 65_536 % 4096) + [Digit(sum >> 28), Digit(sum % 16)]
}

fn spelled_sketch(sketch: Sketch) -> List<Digit> {
  sketch.marks.flat_map(spelled_mark) + [end] + names.spelled(sketch.name) + [end]
}

fn spelled_mark(mark: Mark) -> List<Digit> {
  match mark {
    :start(x, y) => [Digit(start)] + pair(x + 32) + pair(y + 32)
    :jump(x, y) => [Digit(jump)] + pair(x + 32) + pair(y + 32)
    :step(right, down) => [Digit((right + 3) * 7 + down + 3)]
  }
}

// The hunt that has just this code, if there is one.
pub fn hunt_of(code: Str) -> Hunt? {
  found = try read(try digits.from_text(code))
  if found.is_within_limits() and code_of(found) == code { found } else { none }
}

// This only proposes a hunt, so it pays no heed to the length or the checksum.
fn read(all: [Digit]) -> Hunt? {
  var reader = Reader(all)
  _ = try reader.pair()
  (width, height) = (try Side.of(try reader.pair()), try Side.of(try reader.pair()))
  seed = try u16.of((try reader.pair()) * 256 + try reader.pair())

  var sketches = List<Sketch>()
  while reader.rest.size > checksum_size {
    var marks = List<Mark>()
    while not reader.skip_end() { marks.push(try read_mark(edit reader)) }
    sketches.push(Sketch { name: try names.read(edit reader), marks })
  }

  Hunt { width, height, seed, sketches }
}

fn read_mark(edit reader: Reader) -> Mark? {
  first = Int(try reader.next())
  if first < start { return :step(first / 7 - 3, first % 7 - 3) }

  x = try Coordinate.of((try reader.pair()) - 32)
  y = try Coordinate.of((try reader.pair()) - 32)
  if first == start { :start(x, y) } else { :jump(x, y) }
}
