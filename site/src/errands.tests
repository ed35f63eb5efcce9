import ./helpers/trays { even_tray, two_row_secret }

test "a secret's flaws are its last gaps, or else the cells of its outline that have melted" {
  (purple, colored, flaws) =
    each((6, 6, List<Int>()), (6, 7, [17, 18, 19]), (5, 7, [5, 6, 7, 8, 9]))
  fresh = even_tray(10, 2)
  var tray = copy fresh
  var secret = two_row_secret()
  for index in purple..10 + colored { _ = tray.pour(index, :acid, 500) }
  expect flaws_of(secret, tray).map(index => Int(index)) == flaws

  // One that has been found has none, whatever has become of it since.
  var earlier = copy fresh
  for index in 10..20 { _ = earlier.pour(index, :acid, 500) }
  secret.look_in(earlier)
  expect secret.is_found and flaws_of(secret, tray).is_empty()
}
