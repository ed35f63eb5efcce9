// The chemistry of one cell of jelly, and of two that touch. All amounts are whole units.

// A cell this strong is as strong as the liquid in the dropper, so it has no room for more.
pub const max_strength = 60_000
pub const max_capacity = 60_000

// At each step, neighbors trade `ease` parts in this many of the difference between them.
const ease_parts = 256
pub const max_ease = 112

// Buffer is a paste, which slows whatever seeps through it. Ease times capacity stays below this.
const paste_limit = 90_000

pub type Liquid = acid | alkali
pub type Dose = Int where 0 <= it <= 60_000
pub type Capacity = Int where 0 <= it <= max_capacity
pub type Ease = Int where 1 <= it <= max_ease

// How far a cell is from purple. Above zero it's pink with acid, and below it's green with alkali.
pub type Tint = Int where -max_strength <= it <= max_strength

type Balance = Int where -(max_strength + max_capacity) <= it <= max_strength + max_capacity

// Acid and alkali can't share a cell, so `balance` counts both: acid above zero, and alkali below.
// The buffer holds the first `capacity` units of either. Each unit of `salt` is what's left of one
// unit of acid and one of alkali that met.
pub type Cell {
  pub readonly balance: Balance,
  pub readonly capacity: Capacity,
  pub readonly ease: Ease,
  pub readonly salt: Size,
}
  claim -max_strength - @capacity <= @balance <= max_strength + @capacity

pub fn Cell.new(capacity: Capacity, ease: Ease) -> Cell {
  claim result.capacity == capacity and result.ease == ease
  claim result.balance == 0 and result.salt == 0

  Cell { balance: 0, capacity, ease, salt: 0 }
}

pub inline fn Cell.acid(self) -> Int {
  claim result == (if @balance > 0 { @balance } else { 0 })

  max(@balance, 0)
}

pub inline fn Cell.alkali(self) -> Int {
  claim result == (if @balance < 0 { -@balance } else { 0 })

  max(-@balance, 0)
}

// These also count what has been turned into salt.
pub fn Cell.all_acid(self) -> Int { @acid() + @salt }
pub fn Cell.all_alkali(self) -> Int { @alkali() + @salt }

// How much more of a liquid would bring the cell to full strength.
pub inline fn Cell.room_for(self, liquid: Liquid) -> Size {
  claim (result == 0) == (@tint() == (if liquid == :acid { max_strength } else { -max_strength }))

  max_strength + @capacity + (if liquid == :acid { -@balance } else { @balance })
}

// How much of each liquid the buffer has soaked up.
pub spec fn Cell.held_acid(self) -> Int { min(@acid(), @capacity) }
pub spec fn Cell.held_alkali(self) -> Int { min(@alkali(), @capacity) }

// Whether a buffer still has all that it had soaked up, apart from `canceled` units at most.
pub spec fn still_holds(was: Cell, now: Cell, canceled: Int) -> Bool {
  now.held_acid() >= was.held_acid() - canceled
    and now.held_alkali() >= was.held_alkali() - canceled
}

// Only what the buffer can't hold colors the jelly, and only that can move.
pub inline fn Cell.tint(self) -> Tint {
  // A cell is purple until its capacity is used up, and after that it shows just the excess.
  claim (result == 0) == (@acid() <= @capacity and @alkali() <= @capacity)
  claim if @acid() > @capacity { result == @acid() - @capacity }
  claim if @alkali() > @capacity { result == @capacity - @alkali() }

  @balance - min(max(@balance, -@capacity), @capacity)
}

// Returns how much of the dose went in.
pub fn Cell.pour(edit self, liquid: Liquid, dose: Size) -> Size {
  // All of it goes in, unless the cell reaches full strength first.
  claim result == dose or (result < dose and @tint().abs() == max_strength)
  claim result == min(dose, old @room_for(liquid))

  // Each unit either stays, or makes salt with one unit of the other liquid.
  claim @all_acid() == old @all_acid() + (if liquid == :acid { result } else { 0 })
  claim @all_alkali() == old @all_alkali() + (if liquid == :alkali { result } else { 0 })
  claim @capacity == old @capacity and @ease == old @ease
  claim @salt >= old @salt and still_holds(old self, self, @salt - old @salt)

  // A dose that the buffer has room for never shows, so it can't give a secret drawing away.
  claim if old (@acid() + @alkali()) + dose <= @capacity { @tint() == 0 }

  brim = max_strength + @capacity
  match liquid {
    :acid => {
      taken = min(dose, brim - @balance)
      @salt += min(taken, @alkali())
      @balance += taken
      taken
    }
    :alkali => {
      taken = min(dose, brim + @balance)
      @salt += min(taken, @acid())
      @balance -= taken
      taken
    }
  }
}

// Painting over buffer again doesn't make it stronger, so that a line is even however it was drawn.
pub fn Cell.paint_buffer(edit self, capacity: Capacity) {
  claim @capacity == max(old @capacity, capacity)
  claim @balance == old @balance and @salt == old @salt

  // Fresh buffer slows the cell, and any other coat changes nothing.
  claim if capacity > old @capacity { @ease <= old @ease and @ease * capacity <= paste_limit }
  claim if capacity <= old @capacity { self == old self }

  if capacity <= @capacity { return }
  @capacity = capacity
  @ease = min(@ease, paste_limit / capacity)
}

// Lets liquid seep between two neighbors, where it cancels whatever it meets.
pub inline fn seep(edit a: Cell, edit b: Cell) {
  // Each unit of new salt used up one unit of acid and one of alkali, and salt never splits again.
  claim a.all_acid() + b.all_acid() == old (a.all_acid() + b.all_acid())
  claim a.all_alkali() + b.all_alkali() == old (a.all_alkali() + b.all_alkali())
  claim a.salt >= old a.salt and b.salt >= old b.salt
  claim a.capacity == old a.capacity and b.capacity == old b.capacity
  claim a.ease == old a.ease and b.ease == old b.ease

  // Colors only even out. They never overshoot, and a clear difference always moves something.
  claim if old (a.tint() >= b.tint()) { old b.tint() <= b.tint() <= a.tint() <= old a.tint() }
  claim if old (a.tint() <= b.tint()) { old a.tint() <= a.tint() <= b.tint() <= old b.tint() }
  claim if old (a.tint() - b.tint()).abs() >= ease_parts { a.balance != old a.balance }

  // What a buffer holds doesn't leak out into purple jelly.
  claim if old (a.tint() == 0 and b.tint() == 0) { a.balance == old a.balance }

  // A buffer only loses what's canceled, and only to a neighbor that shows the other color.
  claim still_holds(old a, a, a.salt + b.salt - old (a.salt + b.salt))
  claim still_holds(old b, b, a.salt + b.salt - old (a.salt + b.salt))
  claim lets_go_only_to(old a, a, old b.tint()) and lets_go_only_to(old b, b, old a.tint())

  flow = (a.tint() - b.tint()) * min(a.ease, b.ease) / ease_parts
  if flow == 0 { return }

  acid_before = a.acid() + b.acid()
  a.balance -= flow
  b.balance += flow
  a.salt += acid_before - a.acid() - b.acid()
}

spec fn lets_go_only_to(was: Cell, now: Cell, neighbor: Int) -> Bool {
  (now.held_acid() >= was.held_acid() or neighbor < 0)
    and (now.held_alkali() >= was.held_alkali() or neighbor > 0)
}
