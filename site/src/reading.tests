import ./cell { Capacity, max_capacity }
import ./grain

// What's read of fresh jelly that's given a coat of buffer, and then a dose.
fn read_after(coat: Capacity, liquid: Liquid, dose: Size) -> Text {
  bare = grain.of_vein(0)
  var cell = Cell(bare.capacity, bare.ease)
  cell.paint_buffer(coat)
  _ = cell.pour(liquid, dose)
  of(cell).written()
}

test read_after {
  painted_capacity, :acid, 0        => "Buffer, empty"
  painted_capacity, :acid, 399      => "Buffer, empty"
  painted_capacity, :acid, 400      => "Buffer, 1% full of acid"
  painted_capacity, :acid, 16_000   => "Buffer, 40% full of acid"
  painted_capacity, :acid, 39_999   => "Buffer, 99% full of acid"
  painted_capacity, :acid, 40_000   => "Buffer, 100% full of acid"
  painted_capacity, :acid, 40_001   => "Sour"
  painted_capacity, :alkali, 399    => "Buffer, empty"
  painted_capacity, :alkali, 39_999 => "Buffer, 99% full of alkali"
  painted_capacity, :alkali, 40_000 => "Buffer, 100% full of alkali"
  painted_capacity, :alkali, 40_001 => "Soapy"
  max_capacity, :alkali, 45_000     => "Buffer, 75% full of alkali"
  max_capacity, :acid, 599          => "Buffer, empty"
  0, :acid, 0                       => "Neither"
  0, :acid, 100                     => "Neither"
  0, :acid, 420                     => "Neither"
  0, :acid, 421                     => "Sour"
  0, :alkali, 421                   => "Soapy"
}
