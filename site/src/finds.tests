import ./surround { Surround }
import ./tray { Grain, Tray }

test "two secrets that share a name are each listed, in the order that they were found" {
  var tray = Tray.new(2, 2, (_, _) => Grain { capacity: 0, ease: 64 })
  _ = tray.pour(1, :acid, 500)
  hidden = Secret("crab", [0], Surround([[1]]))
  var shown = copy hidden, found = List<Int>()
  shown.look_in(tray)
  list_found(edit found, [hidden, shown, hidden])
  list_found(edit found, [shown, shown, hidden])
  expect found == [1, 0]
}
