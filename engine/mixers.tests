import creaks { door }

test "a slot is used again, until it has no more generations to tell its objects apart" {
  var mixer = Mixer(8000, voices: 1)
  first = mixer.add(door)
  expect mixer.remove(first)

  mixer.tags[0].generation = u32.max_value() - 1
  last = mixer.add(door)
  expect last.slot == first.slot and mixer.remove(last)
  expect mixer.add(door).slot != first.slot and not mixer.remove(first) and not mixer.remove(last)
}
