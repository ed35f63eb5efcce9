import ./hunt { max_secrets, supply }

type Short = Int where 2 <= it <= 200
data Drawn { letters: List<Char>, marks: List<Mark> } where marks.size <= 40

data Sample { width: Short, height: Short, seed: u16, drawn: List<Drawn> }
  where 1 <= drawn.size <= 6

fn Sample.hunt(self) -> Hunt {
  sketches = @drawn.map(drawn => Sketch {
    name: names.fitted(Text.from_chars(drawn.letters)),
    marks: drawn.marks,
  })

  Hunt { width: @width, height: @height, seed: @seed, sketches }
}

test "a code opens the hunt that it was made from" (sample: Sample) {
  expect hunt_of(code_of(sample.hunt())) == sample.hunt()
}

test "any other text opens no hunt" (text: Text) { expect hunt_of(text) is none }

fn small_hunt() -> Hunt {
  moon = Sketch { name: "moon", marks: [:start(40, -2), :step(3, -1), :jump(250, 9), :step(0, 2)] }
  hedgehog = Sketch { name: "ёжик 🦔", marks: [:start(100, 100)] }
  Hunt { width: 266, height: 142, seed: 54_321, sketches: [moon, hedgehog] }
}

test "a code that has been sent still opens its hunt" {
  expect hunt_of("A7EKCODUAxxBIAesyEaApa_ABtABvABvABu_xCECE_ARRAQ2AQ4AQ6AAgfmU_QgnaEJ")
    == small_hunt()
}

test "a code opens no hunt once it's cut short, added to, or changed in any one place" {
  code = code_of(small_hunt())
  for at in 0..code.size {
    expect hunt_of(code[..at]) is none and hunt_of(code[..at] + code[at + 1..]) is none
    for other in 32..127 {
      changed = "{code[..at]}{Char(u8(other))}{code[at + 1..]}"
      expect changed == code or hunt_of(changed) is none
      expect hunt_of("{code}{Char(u8(other))}") is none
    }
  }
}

test "the longest code leaves 300 characters of a link for the page's own address" {
  marks = [Mark.start(9, 9)] + List.filled(supply / max_secrets - 5, Mark.step(1, 0))
  name = names.fitted("👩🏻‍❤️‍💋‍👨🏼".repeat(20))
  var longest = Hunt { ..small_hunt(), sketches: List.filled(max_secrets, Sketch { name, marks }) }
  longest.sketches[5].marks.push(:jump(1, 1))
  expect code_of(longest).size <= 3699 and hunt_of(code_of(longest)) == longest
}

test "a code with a good checksum can't ask for a huge tray, for no secrets or for seven" {
  (side, ends, is_opened) =
    each((100, 2, true), (1024, 2, false), (100, 0, false), (100, 14, false))
  body = pair(side) + pair(side) + pair(0) + pair(0) + List.filled(ends, end)
  expect (hunt_of(digits.written(sealed(body))) is not none) == is_opened
}
