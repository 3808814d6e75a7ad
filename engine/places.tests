fn Gains.is_near(self, mono: F32, left: F32, right: F32) -> Bool {
  @mono.is_near(mono, 1e-6) and @left.is_near(left, 1e-6) and @right.is_near(right, 1e-6)
}

test "an object is quieter beyond a metre, and louder in the nearer ear" {
  listener = Listener {}
  expect listener.gains_of(Place(2.0, 0.0, 0.0)).is_near(0.5, 0.1, 0.7)
  expect listener.gains_of(Place(-1.0, 0.0, 0.0)).is_near(1.0, 1.4, 0.2)
  expect listener.gains_of(Place(0.0, -4.0, 0.0)).is_near(0.25, 0.25, 0.25)
  expect listener.gains_of(Place(0.0, 0.6, 0.6)) == Gains {}
}

test "an object that has no place, or is at the listener's, has gains of just 1" (place: Place) {
  listener = Listener { place, right_ear: Direction(0.3, -0.5, 1.0) }
  expect listener.gains_of(none) == Gains {} and listener.gains_of(place) == Gains {}
}

test "the length of the right ear's direction is ignored" {
  listener = Listener { right_ear: Direction(0.0, 0.0, each(-0.5, -1.3, -2.0)) }
  expect listener.gains_of(Place(0.0, 0.0, 2.0)).is_near(0.5, 0.7, 0.1)
}

test "a coordinate or a direction is refused only if it's outside its limits" {
  _ = Place(100_000.0, -100_000.0, 0.0)
  _ = Direction(0.3, 0.4, 0.0)
  _ = Direction(0.0, 1.2, 1.6)

  var numbers = [F32(0); 3]
  axis = each(0..3)
  numbers[axis] = each(100_000.01, -100_001.0, F32.infinity(), -F32.infinity(), F32.nan())
  expect Place(numbers[0], numbers[1], numbers[2]) fails :coordinate
  expect Direction(numbers[0], numbers[1], numbers[2]) fails :direction

  numbers[axis] = each(0.0, 0.4999999, -2.0000002, 3.0, F32.max_value())
  expect Direction(numbers[0], numbers[1], numbers[2]) fails :direction
}

type Tenths = Int where -11 <= it <= 11

test "between any two places, both ears hear something, and together they have the mono power" (
  here: Place,
  there: Place,
  ear: [Tenths; 3],
) {
  (x, y, z) = (F32(ear[0]) / 10.0, F32(ear[1]) / 10.0, F32(ear[2]) / 10.0)
  right_ear = Direction(x, y, z) catch _ { return }
  gains = Listener { place: here, right_ear }.gains_of(there)
  (left, right) = (gains.left / gains.mono, gains.right / gains.mono)
  expect 0.199 < left < 1.401 and 0.199 < right < 1.401
  expect (left * left + right * right).is_near(2.0, 0.00001)
}
