import creaks { door }

test "a slot is used again, until it has no more generations to tell its objects apart" {
  var mixer = Mixer(8000, voices: 1)
  first = mixer.add(door)
  expect mixer.remove(first)

  slots.wear_out(edit mixer.slots, first.slot)
  last = mixer.add(door)
  expect last.slot == first.slot and mixer.remove(last)
  expect mixer.add(door).slot != first.slot and not mixer.remove(first) and not mixer.remove(last)
}

test "a mixer plays on when its count of objects wraps, and up to its last sample" {
  var mixer = Mixer(8000, voices: 1), audio = [F32(0); 255]
  slots.use_up_seeds(edit mixer.slots)
  mixer.now = Int.max_value() - audio.size
  mixer.move(mixer.add(door), speed: 1.0, pressure: 1.0)
  expect mixer.render(edit audio).size > 10 and mixer.now == Int.max_value()
}
