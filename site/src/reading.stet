// What the tester says about a cell of jelly.
import ./brush { painted_capacity }
import ./cell { Cell, Liquid }

pub type Percent = Int where 1 <= it <= 100
pub type Reading = sour | soapy | neither | empty_buffer | buffer(Percent, Liquid)

pub fn of(cell: Cell) -> Reading {
  // Any color at all counts, in buffer that has melted too.
  claim (result == :sour) == (cell.tint() > 0) and (result == :soapy) == (cell.tint() < 0)
  claim (result == :neither) == (cell.tint() == 0 and cell.capacity < 40_000)
  claim if result == :empty_buffer { (cell.acid() + cell.alkali()) * 100 < cell.capacity }

  // A percentage is of the cell's own capacity, and is rounded down.
  claim if result is :buffer(percent, liquid) {
    held = if liquid == :acid { cell.acid() } else { cell.alkali() }
    percent * cell.capacity <= held * 100 < (percent + 1) * cell.capacity
  }

  if cell.tint() > 0 { return :sour }
  if cell.tint() < 0 { return :soapy }

  // Bare jelly's own slight buffering doesn't count, and no buffer is weaker than the dropper's.
  if cell.capacity < painted_capacity { return :neither }

  percent = cell.balance.abs() * 100 / cell.capacity
  if percent == 0 { return :empty_buffer }
  :buffer(percent, if cell.balance > 0 { :acid } else { :alkali })
}

// It says 100% just when the cell can soak up no more, so that one more unit would show.
pub proof fn full_means_full(was: Cell, now: Cell) {
  require now.capacity == was.capacity and now.balance.abs() == was.balance.abs() + 1
  claim if of(was) is :buffer(percent, _) { (percent == 100) == (now.tint() != 0) }
  claim if of(was) == :empty_buffer { now.tint() == 0 }
}

pub fn Reading.written(self) -> Text {
  match self {
    :sour => "Sour"
    :soapy => "Soapy"
    :neither => "Neither"
    :empty_buffer => "Buffer, empty"
    :buffer(percent, liquid) => "Buffer, {percent}% full of {liquid.name}"
  }
}
