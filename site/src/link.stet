// A hunt, written as the code that ends its link. Links that have been sent have to go on working,
// so the format mustn't change:
//
//     code    length, width, height, seed, a sketch for each secret, checksum
//     sketch  its marks, an end, its name, an end
import crc
import ./digits { Digit, Reader, end, pair }
import ./grid { Side }
import ./hunt { Coordinate, Hunt, Mark, Sketch, Stride }
import ./names

// The digits below `start` are the steps.
const start = 49
const jump = 50
const checksum_size = 6

pub fn to(page: Str, hunt: Hunt) -> Text {
  require hunt.is_within_limits()
  claim if page.size <= 300 { result.size <= 4000 }

  "{page}#{code_of(hunt)}"
}

pub fn code_of(hunt: Hunt) -> Text {
  require hunt.is_within_limits()
  claim result.size < 3700

  proof sketches_fit(hunt.sketches)
  digits.written(sealed(body_of(hunt)))
}

fn body_of(hunt: Hunt) -> List<Digit> {
  pair(hunt.width)
    + pair(hunt.height)
    + pair(hunt.seed / 256)
    + pair(hunt.seed % 256)
    + hunt.sketches.flat_map(spelled_sketch)
}

// The length shows that a code was cut short, and the checksum that it was changed.
fn sealed(body: [Digit]) -> List<Digit> {
  checked = pair(body.size) + body
  checked + spelled_sum(crc.crc32(0, bytes_of(checked)))
}

fn bytes_of(all: [Digit]) -> List<u8> { all.map(digit => u8(digit)) }

// The last digit is a letter, since a message's link often stops short of punctuation.
fn spelled_sum(sum: u32) -> List<Digit> {
  claim result.size == checksum_size
  claim sum
    == Int(result[4]) * 268_435_456
      + (Int(result[2]) * 64 + result[3]) * 65_536
      + (Int(result[0]) * 64 + result[1]) * 16
      + result[5]

  pair(sum / 16 % 4096) + pair(sum / 65_536 % 4096) + [Digit(sum >> 28), Digit(sum % 16)]
}

fn spelled_sketch(sketch: Sketch) -> List<Digit> {
  claim result.size <= sketch.cost() + names.max_digits + 2

  proof marks_fit(sketch.marks)
  sketch.marks.flat_map(spelled_mark) + [end] + names.spelled(sketch.name) + [end]
}

fn spelled_mark(mark: Mark) -> List<Digit> {
  claim result.size == mark.cost() and result[0] != end

  match mark {
    :start(x, y) => [Digit(start)] + pair(x + 32) + pair(y + 32)
    :jump(x, y) => [Digit(jump)] + pair(x + 32) + pair(y + 32)
    :step(right, down) => [Digit((right + 3) * 7 + down + 3)]
  }
}

// The hunt that has just this code, if there is one.
pub fn hunt_of(code: Str) -> Hunt? {
  claim if result is some(hunt) { hunt.is_within_limits() and code_of(hunt) == code }

  found = try read(try digits.from_text(code))
  if found.is_within_limits() and code_of(found) == code { found } else { none }
}

// This only proposes a hunt, so it pays no heed to the length or the checksum.
fn read(all: [Digit]) -> Hunt? {
  var reader = Reader(all)
  _ = try reader.pair()
  (width, height) = (try Side.of(try reader.pair()), try Side.of(try reader.pair()))
  seed = try u16.of((try reader.pair()) * 256 + try reader.pair())

  var sketches = List<Sketch>()
  while reader.rest.size > checksum_size {
    var marks = List<Mark>()
    while not reader.skip_end() { marks.push(try read_mark(edit reader)) }
    sketches.push(Sketch { name: try names.read(edit reader), marks })
  }

  Hunt { width, height, seed, sketches }
}

fn read_mark(edit reader: Reader) -> Mark? {
  first = Int(try reader.next())
  if first < start { return :step(first / 7 - 3, first % 7 - 3) }

  x = try Coordinate.of((try reader.pair()) - 32)
  y = try Coordinate.of((try reader.pair()) - 32)
  if first == start { :start(x, y) } else { :jump(x, y) }
}

// A link opens exactly the hunt that was hidden, or no hunt at all.
pub proof fn opens_no_other(hidden: Hunt) {
  require hidden.is_within_limits()
  claim if hunt_of(code_of(hidden)) is some(opened) { opened == hidden }

  if hunt_of(code_of(hidden)) is some(opened) {
    digits.reads_one_way(sealed(body_of(opened)), sealed(body_of(hidden)))
    prove body_of(opened) == body_of(hidden)
    sketches_read_one_way(opened.sketches, hidden.sketches)
  }
}

// A code that's cut short opens no hunt.
pub proof fn refuses_cut(hidden: Hunt, cut: Str) {
  require hidden.is_within_limits(), cut.size < code_of(hidden).size
  require cut.bytes == code_of(hidden).bytes[..cut.size]
  claim hunt_of(cut) is none

  if hunt_of(cut) is some(opened) {
    (whole, part) = (sealed(body_of(hidden)), sealed(body_of(opened)))
    digits.is_read_by_place(whole, part, 0)
    digits.is_read_by_place(whole, part, 1)
  }
}

// Nor does one in which any one character has been changed.
pub proof fn refuses_change(hidden: Hunt, changed: Str, at: Size) {
  require hidden.is_within_limits(), at < changed.size, changed != code_of(hidden)
  require changed.size == code_of(hidden).size
  require every place in 0..changed.size { place == at or changed[place] == code_of(hidden)[place] }
  claim hunt_of(changed) is none

  if hunt_of(changed) is some(opened) {
    (was, now) = (sealed(body_of(hidden)), sealed(body_of(opened)))
    prove every place in 0..was.size { place == at or was[place] == now[place] } by {
      digits.is_read_by_place(was, now, place)
    }

    seal_shows_change(body_of(hidden), body_of(opened), at)
  }
}

proof fn seal_shows_change(a: [Digit], b: [Digit], at: Size) {
  require a.size == b.size and a.size < 4096
  require every place in 0..a.size + 8 { place == at or sealed(a)[place] == sealed(b)[place] }
  claim a == b

  (was, now) = (bytes_of(pair(a.size) + a), bytes_of(pair(b.size) + b))
  if at < was.size {
    prove now == was.with_item_at(at, now[at])

    // The two checksums agree, which they can't if one digit before them differs.
    crc.crc32_shows_change(0, was, at, now[at])
  }
}

proof fn marks_fit(marks: [Mark]) {
  claim marks.flat_map(spelled_mark).size == marks.sum(Mark.cost)

  if marks.size > 0 { marks_fit(marks[1..]) }
}

proof fn sketches_fit(sketches: [Sketch]) {
  claim sketches.flat_map(spelled_sketch).size <= sketches.sum(Sketch.cost) + sketches.size * 362

  if sketches.size > 0 { sketches_fit(sketches[1..]) }
}

// Two lists of marks that are spelled alike are alike, since no mark's spelling begins another's.
proof fn marks_read_one_way(a: [Mark], b: [Mark], after_a: [Digit], after_b: [Digit]) {
  require a.flat_map(spelled_mark) + [end] + after_a == b.flat_map(spelled_mark) + [end] + after_b
  claim a == b and after_a == after_b

  prove if a.size > 0 {
    a.flat_map(spelled_mark) == spelled_mark(a[0]) + a[1..].flat_map(spelled_mark)
  }

  prove if b.size > 0 {
    b.flat_map(spelled_mark) == spelled_mark(b[0]) + b[1..].flat_map(spelled_mark)
  }

  if a.size > 0 and b.size > 0 {
    (rest_a, rest_b) = (
      a[1..].flat_map(spelled_mark) + [end] + after_a,
      b[1..].flat_map(spelled_mark) + [end] + after_b,
    )
    mark_reads_one_way(a[0], b[0], rest_a, rest_b)
    marks_read_one_way(a[1..], b[1..], after_a, after_b)
  }
}

proof fn mark_reads_one_way(a: Mark, b: Mark, after_a: [Digit], after_b: [Digit]) {
  require spelled_mark(a) + after_a == spelled_mark(b) + after_b
  claim a == b and after_a == after_b
}

proof fn sketches_read_one_way(a: [Sketch], b: [Sketch]) {
  require every sketch in a { spelled_sketch(sketch) returns _ }
  require every sketch in b { spelled_sketch(sketch) returns _ }
  require a.flat_map(spelled_sketch) == b.flat_map(spelled_sketch)
  claim a == b

  if a.size > 0 and b.size > 0 {
    (rest_a, rest_b) = (a[1..].flat_map(spelled_sketch), b[1..].flat_map(spelled_sketch))
    prove a.flat_map(spelled_sketch) == spelled_sketch(a[0]) + rest_a
    prove b.flat_map(spelled_sketch) == spelled_sketch(b[0]) + rest_b
    marks_read_one_way(
      a[0].marks,
      b[0].marks,
      names.spelled(a[0].name) + [end] + rest_a,
      names.spelled(b[0].name) + [end] + rest_b,
    )
    names.reads_one_way(a[0].name, b[0].name, rest_a, rest_b)
    sketches_read_one_way(a[1..], b[1..])
  }
}
