import shading { vec2 }
import ./brush
import ./hunt { Sketch, Stride }
import ./helpers/trays { even_tray }

type Place = Int where -3 <= it < 33
data Scrawl { x: Place, y: Place, steps: [(Stride, Stride); 6] }

fn Scrawl.marks(self) -> List<Mark> {
  [Mark.start(@x, @y)] + @steps.map(((right, down)) => Mark.step(right, down))
}

fn outlines_from(scrawls: [Scrawl]) -> List<List<Size>> {
  sketches = scrawls.map(scrawl => Sketch { marks: scrawl.marks() })
  outlines_of(Hunt { width: 30, height: 30, seed: 0, sketches })
}

test "a stroke covers the cells that the buffer dropper would on a tray in play" (scrawl: Scrawl) {
  var tray = even_tray(30, 30)
  var at = vec2(F32(scrawl.x), F32(scrawl.y)) + 0.5
  for (right, down) in scrawl.steps {
    from = replace(edit at, at + vec2(F32(right), F32(down)))
    _ = brush.paint(edit tray, from, at)
  }

  outline = outlines_from([scrawl])[0]
  expect every index, cell in tray.cells { outline.has(index) == (cell.capacity > 0) }
}

fn is_close(a: Int, b: Int) -> Bool { (a % 30 - b % 30).pow(2) + (a / 30 - b / 30).pow(2) <= 64 }

test "a secret has all of its strokes' cells but those near an earlier one" (scrawls: [Scrawl; 3]) {
  var earlier = List<Size>()
  for place, outline in outlines_from(scrawls) {
    alone = outlines_from([scrawls[place]])[0]
    expect outline == alone.filter(index => not earlier.any(other => is_close(index, other)))
    earlier += outline
  }
}
