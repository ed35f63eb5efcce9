import ./surround { Surround }
import ./helpers/trays { even_tray }

test "two secrets that share a name are each listed, in the order that they were found" {
  var tray = even_tray(2, 2)
  _ = tray.pour(1, :acid, 500)
  hidden = Secret("crab", [0], Surround([[1]]))
  var shown = copy hidden, found = List<Int>()
  shown.look_in(tray)
  list_found(edit found, [hidden, shown, hidden])
  list_found(edit found, [shown, shown, hidden])
  expect found == [1, 0]
}
