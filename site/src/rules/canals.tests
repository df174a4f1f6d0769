import ./samples { sample }

test "a draw takes enough from the river to cover each loss on the way" {
  canals = sample(1000, [(0, 500, 20), (1, 500, 50), (0, 500, 0)], [])
  var flows: List<Flow> = [0, 0, 0, 0]
  expect draw(canals, edit flows, 2, 100) == 100
  expect flows == [250, 250, 200, 0]
  expect bottleneck(canals, flows, 2) is none
}

test "a draw that doesn't fit fills the narrow channel to the brim" {
  canals = sample(1000, [(0, 101, 20), (1, 500, 50)], [])
  var flows: List<Flow> = [0, 0, 0]
  expect draw(canals, edit flows, 2, 100) == 40
  expect flows == [101, 101, 80]
  expect bottleneck(canals, flows, 2) == 1
  expect draw(canals, edit flows, 2, 100) == 0
  expect flows == [101, 101, 80]
}

test "the bottleneck is the full channel that's nearest to the user" {
  canals = sample(30, [(0, 10, 0), (0, 90, 0)], [])
  var flows: List<Flow> = [0, 0, 0]
  expect draw(canals, edit flows, 1, 50) == 10
  expect draw(canals, edit flows, 2, 50) == 20
  expect bottleneck(canals, flows, 1) == 1
  expect bottleneck(canals, flows, 2) == river
}

test "a closed channel takes nothing from the river" {
  canals = sample(30, [(0, 0, 10), (1, 90, 10)], [])
  var flows: List<Flow> = [0, 0, 0]
  expect draw(canals, edit flows, 2, 5) == 0
  expect flows == [0, 0, 0]
}
