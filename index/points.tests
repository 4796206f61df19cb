test "a search sees only its own positions, and only keys within its limit" {
  var points = Points.new(5)
  points.add(position: 1, id: 10, key: 4)
  points.add(position: 3, id: 11, key: 9)
  points.add(position: 3, id: 12, key: 6)
  expect points.find(from: 0, to: 5, limit: 3) is none
  expect points.find(from: 0, to: 5, limit: 4) == 10
  expect points.find(from: 2, to: 3, limit: 9) is none
  expect points.find(from: 2, to: 4, limit: 6) == 12

  points.remove(position: 3, id: 12)
  expect points.find(from: 2, to: 4, limit: 8) is none
  expect points.find(from: 2, to: 4, limit: 9) == 11
}

test "a position whose ids have all gone keeps no pool" {
  var points = Points.new(1)
  points.add(position: 0, id: 10, key: 4)
  points.remove(position: 0, id: 10)
  expect points.pools.is_empty() and points.find(from: 0, to: 1, limit: 4) is none
}
