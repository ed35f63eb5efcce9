// A slow, plain version of the chemistry, which shares no code with cell.stet or tray.stet. It
// keeps acid and alkali apart, and cancels them as a step of its own.
import ./cell { Capacity, Dose, Liquid }
import ./tray { Grain, Tray }

data Spot { x: Int, y: Int, capacity: Int, ease: Int, acid: Int = 0, alkali: Int = 0 }
data Model { spots: List<Spot>, salt: Int = 0 }

fn Spot.tint(self) -> Int { max(@acid - @capacity, 0) - max(@alkali - @capacity, 0) }

fn Model.cancel(edit self) {
  for edit spot in @spots {
    met = min(spot.acid, spot.alkali)
    (spot.acid, spot.alkali) = (spot.acid - met, spot.alkali - met)
    @salt += met
  }
}

fn Model.pour(edit self, index: Int, liquid: Liquid, dose: Int) {
  edit spot = @spots[index]
  match liquid {
    :acid => spot.acid += min(dose, 60_000 + spot.capacity + spot.alkali - spot.acid)
    :alkali => spot.alkali += min(dose, 60_000 + spot.capacity + spot.acid - spot.alkali)
  }

  @cancel()
}

fn Model.paint(edit self, index: Int, capacity: Int) {
  edit spot = @spots[index]
  if capacity > spot.capacity {
    (spot.capacity, spot.ease) = (capacity, min(spot.ease, 90_000 / capacity))
  }
}

// The pinker cell hands over acid while it has some, and the rest of the flow is alkali coming
// back.
fn Model.trade(edit self, one: Int, other: Int) {
  (pink, green) = if @spots[one].tint() > @spots[other].tint() {
    (one, other)
  } else {
    (other, one)
  }

  ease = min(@spots[pink].ease, @spots[green].ease)
  flow = (@spots[pink].tint() - @spots[green].tint()) * ease / 256
  acid = min(flow, @spots[pink].acid)
  @spots[pink].acid -= acid
  @spots[green].acid += acid
  @spots[green].alkali -= flow - acid
  @spots[pink].alkali += flow - acid
  @cancel()
}

// Even columns trade with the next, then even rows, then odd columns, and then odd rows.
fn Model.spread(edit self) {
  for (parity, right, down) in [(0, 1, 0), (0, 0, 1), (1, 1, 0), (1, 0, 1)] {
    for index in 0..@spots.size {
      (x, y) = (@spots[index].x, @spots[index].y)
      next = @spots.find_where(spot => spot.x == x + right and spot.y == y + down) else continue
      if (x * right + y * down) % 2 == parity { @trade(index, next) }
    }
  }
}

type Step = pour(u8, Liquid, Dose) | flood(u8, Liquid) | paint(u8, Capacity) | spread
type Steps = List<Step> where it.size <= 30
type SmallSide = Int where 2 <= it <= 5

test "a tray agrees with the plain version, cell by cell" (
  width: SmallSide,
  height: SmallSide,
  steps: Steps,
) {
  var tray = Tray.new(width, height, (x, y) => Grain { capacity: x * 70, ease: 112 - y * 20 - x })
  var model = Model { spots: [] }
  for y in 0..height {
    for x in 0..width {
      model.spots.push(Spot { x, y, capacity: x * 70, ease: 112 - y * 20 - x })
    }
  }

  // Each run starts with both colors in it, so that every pair soon has something to trade.
  opening: List<Step> = [:pour(0, :acid, 60_000), :pour(3, :alkali, 45_000), :spread]
  for step in opening + steps + [Step.spread, Step.spread] {
    match step {
      :pour(place, liquid, dose) => {
        _ = tray.pour(place % (width * height), liquid, dose)
        model.pour(place % (width * height), liquid, dose)
      }
      :flood(place, liquid) => {
        _ = tray.pour(place % (width * height), liquid, 1_000_000)
        model.pour(place % (width * height), liquid, 1_000_000)
      }
      :paint(place, capacity) => {
        tray.paint_buffer(place % (width * height), capacity)
        model.paint(place % (width * height), capacity)
      }
      :spread => {
        tray.spread()
        model.spread()
      }
    }

    expect tray.cells.map(cell => (cell.acid(), cell.alkali(), Int(cell.tint())))
      == model.spots.map(spot => (spot.acid, spot.alkali, spot.tint()))
    expect tray.totals().salt == model.salt
  }
}
