test "objects that are out of range tie, below a silent one that's in range" {
  expect rank_of(100.0, level: 0.0) == rank_of(0.0, level: 0.0) < rank_of(0.0, level: 0.00001)
}

test "an object at half the level needs four times the power to tie" {
  expect rank_of(3.9, level: 0.5) < rank_of(1.0, level: 1.0) == rank_of(4.0, level: 0.5)
}
