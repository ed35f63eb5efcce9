// A tray of jelly, and the books that it keeps. Other modules can only change a Tray through these
// methods, so its rules hold whatever they do.
import shading { Vec2 }
import ./cell { Capacity, Cell, Ease, Liquid }
import ./grid { Grid, Side }

// The cells come in rows from the top.
pub type Tray {
  pub readonly width: Side,
  pub readonly height: Side,
  pub readonly cells: List<Cell>,
  pub readonly acid_poured: Size,
  pub readonly alkali_poured: Size,
}
  claim @cells.size == @width * @height
  // Every unit that was ever poured is still in the tray, or made salt with one of the other kind.
  claim @acid_poured == @cells.sum(Cell.all_acid)
  claim @alkali_poured == @cells.sum(Cell.all_alkali)
  claim difference(self) == @acid_poured - @alkali_poured
  // Only `pour` adds liquid, and only `paint_buffer` changes a capacity.
  claim every method except [pour] { has_same_liquid(old self, self) }
  claim every method except [paint_buffer] { has_same_buffer(old self, self) }
  claim every method { @width == old @width and @height == old @height }

// What a cell of fresh jelly is like, before anything is dripped on it.
pub data Grain { capacity: Capacity, ease: Ease }

pub fn Tray.new(width: Side, height: Side, grain_at: fn(Int, Int) -> Grain) -> Tray {
  claim result.acid_poured == 0 and result.alkali_poured == 0
  claim result.width == width and result.height == height
  claim every index, cell in result.cells {
    grain = grain_at(index % width, index / width)
    cell.capacity == grain.capacity and cell.ease == grain.ease and cell.balance == 0
  }

  var cells = List<Cell>()
  for index in 0..width * height {
    grain = grain_at(index % width, index / width)
    cells.push(Cell(grain.capacity, grain.ease))
  }

  Tray { width, height, cells, acid_poured: 0, alkali_poured: 0 }
}

pub fn Tray.grid(self) -> Grid { Grid { width: @width, height: @height } }

pub fn Tray.size(self) -> Vec2 { @grid().size() }

// The cell that a place is in, or else the nearest.
pub fn Tray.index_under(self, at: Vec2) -> Size {
  claim result < @cells.size
  claim if 0 <= at.x < F32(@width) { F32(result % @width) == at.x.floor() }
  claim if 0 <= at.y < F32(@height) { F32(result / @width) == at.y.floor() }

  (x, y) = (at.x.to_int_clamped(0, @width - 1), at.y.to_int_clamped(0, @height - 1))
  y * @width + x
}

// The acid in the whole tray, less the alkali.
pub spec fn difference(tray: Tray) -> Int {
  tray.cells.sum(Cell.acid) - tray.cells.sum(Cell.alkali)
}

pub spec fn room_for(tray: Tray, liquid: Liquid) -> Int {
  claim result >= 0

  match liquid {
    :acid => tray.cells.sum(cell => cell.room_for(:acid))
    :alkali => tray.cells.sum(cell => cell.room_for(:alkali))
  }
}

pub spec fn has_as_much_room(was: Tray, now: Tray) -> Bool {
  room_for(now, :acid) >= room_for(was, :acid) and room_for(now, :alkali) >= room_for(was, :alkali)
}

pub spec fn added(was: Tray, now: Tray, liquid: Liquid) -> Int {
  match liquid {
    :acid => now.acid_poured - was.acid_poured
    :alkali => now.alkali_poured - was.alkali_poured
  }
}

// Nothing was added, though some may have moved or made salt.
pub spec fn has_same_liquid(was: Tray, now: Tray) -> Bool {
  now.acid_poured == was.acid_poured and now.alkali_poured == was.alkali_poured
}

// Nothing was taken away, and a liquid was only added if it's allowed.
pub spec fn adds_only(was: Tray, now: Tray, may_add_acid: Bool, may_add_alkali: Bool) -> Bool {
  (acid, alkali) = (now.acid_poured - was.acid_poured, now.alkali_poured - was.alkali_poured)
  (acid == 0 or (acid > 0 and may_add_acid)) and (alkali == 0 or (alkali > 0 and may_add_alkali))
}

pub spec fn has_same_buffer(was: Tray, now: Tray) -> Bool {
  was.cells.size == now.cells.size
    and every index in 0..now.cells.size { now.cells[index].capacity == was.cells[index].capacity }
}

spec fn salt_in(tray: Tray) -> Int { tray.cells.sum(cell => cell.salt) }

// No buffer has lost more than the salt that was made meanwhile. Where only one color showed,
// that's still so, and no buffer has lost any of that liquid.
spec fn buffers_held(was: Tray, now: Tray) -> Bool {
  was.cells.size == now.cells.size and every index, later in now.cells {
    earlier = was.cells[index]
    cell.still_holds(earlier, later, salt_in(now) - salt_in(was))
      and (has_green(was) or (later.tint() >= 0 and later.held_acid() >= earlier.held_acid()))
      and (has_pink(was) or (later.tint() <= 0 and later.held_alkali() >= earlier.held_alkali()))
  }
}

spec fn has_pink(tray: Tray) -> Bool {
  any cell in tray.cells { cell.tint() > 0 }
}

spec fn has_green(tray: Tray) -> Bool {
  any cell in tray.cells { cell.tint() < 0 }
}

pub data Totals { acid: Int, alkali: Int, salt: Int }

// What's in the jelly now, counted cell by cell.
pub fn Tray.totals(self) -> Totals {
  claim result.acid == @cells.sum(Cell.acid) and result.alkali == @cells.sum(Cell.alkali)
  claim result.acid + result.salt == @acid_poured and result.alkali + result.salt == @alkali_poured

  var totals = Totals { acid: 0, alkali: 0, salt: 0 }
  for index, cell in @cells {
    // Acid that has made salt still counts as poured.
    invariant totals.acid + totals.salt == @cells[..index].sum(Cell.all_acid)

    // The same salt counts for the alkali too.
    invariant totals.alkali + totals.salt == @cells[..index].sum(Cell.all_alkali)

    totals.acid += cell.acid()
    totals.alkali += cell.alkali()
    totals.salt += cell.salt
  }

  totals
}

// Returns how much of the dose went in.
pub fn Tray.pour(edit self, index: Size, liquid: Liquid, dose: Size) -> Size {
  require index < @cells.size
  claim result == dose or (result < dose and @cells[index].tint().abs() == cell.max_strength)
  claim room_for(self, liquid) == old room_for(self, liquid) - result
  claim every kind: Liquid {
    kind == liquid or room_for(self, kind) >= old room_for(self, kind)
  }

  claim difference(self) == old difference(self) + (if liquid == :acid { result } else { -result })
  claim @acid_poured == old @acid_poured + (if liquid == :acid { result } else { 0 })
  claim @alkali_poured == old @alkali_poured + (if liquid == :alkali { result } else { 0 })
  claim cell.still_holds(
    old @cells[index],
    @cells[index],
    @cells[index].salt - old @cells[index].salt,
  )
  claim every other in 0..@cells.size { other == index or @cells[other] == (old @cells)[other] }

  taken = @cells[index].pour(liquid, dose)
  match liquid {
    :acid => @acid_poured += taken
    :alkali => @alkali_poured += taken
  }

  taken
}

pub fn Tray.paint_buffer(edit self, index: Size, capacity: Capacity) {
  require index < @cells.size
  claim @cells[index].capacity == max(old @cells[index].capacity, capacity)
  claim @cells[index].balance == old @cells[index].balance
  claim has_as_much_room(old self, self)
  claim difference(self) == old difference(self)
  claim every other in 0..@cells.size { other == index or @cells[other] == (old @cells)[other] }

  @cells[index].paint_buffer(capacity)
}

// Lets every cell trade once with each of its four neighbors. Pairs that share no cell go together,
// like the bricks in a row, so that nothing drifts the way that the loops run.
pub fn Tray.spread(edit self) {
  claim difference(self) == old difference(self)

  // Cells only trade with those that they touch, so nothing passes through a wall.
  claim before Tray.seep(tray, from, to) {
    to == from + tray.width or (to == from + 1 and to % tray.width != 0)
  }

  claim never uses cell.seep except [Tray.seep]
  claim buffers_held(old self, self)

  for first in 0..2 {
    invariant buffers_held(old self, self)

    for y in 0..@height {
      invariant buffers_held(old self, self)

      for x in first..@width - 1 by 2 {
        invariant buffers_held(old self, self)

        @seep(y * @width + x, y * @width + x + 1)
      }
    }

    for y in first..@height - 1 by 2 {
      invariant buffers_held(old self, self)

      for x in 0..@width {
        invariant buffers_held(old self, self)

        @seep(y * @width + x, (y + 1) * @width + x)
      }
    }
  }
}

inline fn Tray.seep(edit self, from: Size, to: Size) {
  require from < to < @cells.size
  claim every other in 0..@cells.size {
    other == from or other == to or @cells[other] == (old @cells)[other]
  }

  @cells.edit_two(from, to, (edit a, edit b) => cell.seep(edit a, edit b))
}
