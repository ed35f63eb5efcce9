// A hunt that's being made. It's no tray in play, so its strokes can be taken back.
import ./grid { Point, Side }
import ./hunt { Coordinate, Hunt, Mark, Sketch, Stride, max_secrets, supply }
import ./names
import ./stencil { Stencil }

// The dropper waits until the hand is this far ahead, so a slow stroke costs no more than a quick
// one.
const stride = 3

// The stroke that's being drawn has got as far as `at`. It only counts once it has painted
// something.
data Stroke { at: Point, has_painted: Bool = false }

// Only the last of the hunt's sketches can be drawn on.
pub type Draft { pub readonly hunt: Hunt, pub readonly stencil: Stencil, stroke: Stroke? = none }
  claim @hunt.is_within_limits()

pub fn Draft.new(width: Side, height: Side, seed: u16) -> Draft {
  Draft.of(Hunt { width, height, seed, sketches: [Sketch {}] })
}

pub fn Draft.of(take hunt: Hunt) -> Draft {
  require hunt.is_within_limits()
  claim identical(result.hunt, old hunt)

  var stencil = Stencil(hunt.width, hunt.height)
  for sketch in hunt.sketches {
    _ = stencil.dry()
    for mark in sketch.marks { stencil.trace(mark) }
  }

  Draft { hunt, stencil }
}

// The place of the secret that's being drawn.
pub fn Draft.place(self) -> Size { @hunt.sketches.size - 1 }

pub fn Draft.buffer_left(self) -> Int { max(supply - @hunt.cost(), 0) }

pub fn Draft.has_stroke(self) -> Bool { @hunt.sketches.any(is_drawn) }

fn is_drawn(sketch: Sketch) -> Bool { not sketch.marks.is_empty() }

// The hunt to hide, which leaves out a secret that has no stroke.
pub fn Draft.finished(self) -> Hunt? {
  claim (result is none) == every sketch in @hunt.sketches { sketch.marks.size == 0 }
  claim if result is some(hidden) { hidden.is_within_limits() }

  if not @has_stroke() { return none }
  Hunt { ..@hunt, sketches: @hunt.sketches.filter(is_drawn) }
}

pub fn Draft.rename(edit self, typed: Str) { @hunt.sketches[@place()].name = names.fitted(typed) }

pub fn Draft.may_begin_secret(self) -> Bool {
  @hunt.sketches.size < max_secrets and is_drawn(@hunt.sketches[@place()])
}

pub fn Draft.begin_secret(edit self) {
  if not @may_begin_secret() { return }
  @hunt.sketches.push(Sketch {})
  _ = @stencil.dry()
  @stroke = none
}

// Takes back the last stroke, and with it any secret that was begun since.
pub fn Draft.undo(edit self) {
  place = @hunt.sketches.find_last_where(is_drawn) else return
  var earlier = @hunt
  earlier.sketches.truncate(place + 1)
  edit marks = earlier.sketches[place].marks
  marks.truncate(marks.find_last_where(mark => mark is :start(_, _)) else 0)
  self = Draft.of(earlier)
}

// Follows a hand, which is over this cell. A hand that's pressed begins a stroke unless it's in
// one, so it begins another after an Undo.
pub fn Draft.follow(edit self, at: Point, is_pressed: Bool) {
  // Drawing never changes an earlier secret, and paints nothing once the buffer has run out.
  claim identical(@hunt.sketches[..@place()], old @hunt.sketches[..@place()])
  claim if old @buffer_left() == 0 {
    identical(@hunt, old @hunt) and identical(@stencil, old @stencil)
  }

  // A stroke begins with one dot at most, and ends when the hand is lifted.
  claim if old @stroke is none {
    adds_only_dot(old @hunt.sketches[@place()].marks, @hunt.sketches[@place()].marks, at)
  }

  claim is_pressed or @stroke is none

  if @stroke is some(stroke) {
    from = stroke.at
    (right, down) = (at.x - from.x, at.y - from.y)
    distance = max(right.abs(), down.abs())
    steps = if is_pressed and distance < stride { 0 } else { distance.ceil_div(stride) }
    for k in 1..=steps {
      invariant @hunt.is_within_limits()

      @step_to(Point { x: from.x + part_of(right, k, steps), y: from.y + part_of(down, k, steps) })
    }
  } else if is_pressed {
    @begin_stroke(at)
  }

  if not is_pressed { @stroke = none }
}

// Ends a stroke where it has got to, for a hand that went away without being lifted.
pub fn Draft.abandon_stroke(edit self) {
  claim identical(self, Draft { ..old self, stroke: none })

  @stroke = none
}

// Puts the dropper down on this cell, with no line from wherever it last was.
fn Draft.begin_stroke(edit self, at: Point) {
  claim identical(@hunt.sketches[..@place()], old @hunt.sketches[..@place()])
  claim adds_only_dot(old @hunt.sketches[@place()].marks, @hunt.sketches[@place()].marks, at)

  @stroke = Stroke { at }
  @step_to(at)
}

spec fn adds_only_dot(was: [Mark], now: [Mark], at: Point) -> Bool {
  now == was
    or (now.size == was.size + 1
      and now.starts_with(was)
      and now[was.size] is :start(x, y)
      and (x, y) == (at.x, at.y))
}

// This many parts of a length, to the nearest cell.
fn part_of(length: Int, count: Int, parts: Int) -> Int {
  (length * count * 2 + parts).floor_div(parts * 2)
}

// A step beside the tray, or over shaded jelly, leaves no mark and uses no buffer.
fn Draft.step_to(edit self, to: Point) {
  claim identical(@hunt.sketches[..@place()], old @hunt.sketches[..@place()])

  Stroke { at: from, has_painted } = @stroke else panic("a stroke is being drawn")
  is_painting = @buffer_left() > 0 and not @stencil.taking_paint(from, to).is_empty()
  @stroke = Stroke { at: to, has_painted: has_painted or is_painting }
  if not is_painting { return }

  var marks = List<Mark>()
  (x, y) = (Coordinate(from.x), Coordinate(from.y))
  if not has_painted {
    marks.push(:start(x, y))
  } else if @stencil.tip != from {
    marks.push(:jump(x, y))
  }

  if to != from {
    marks.push(:step(Stride(to.x - from.x), Stride(to.y - from.y)))
  }

  for mark in marks { @stencil.trace(mark) }
  @hunt.sketches[@place()].marks += marks
}
