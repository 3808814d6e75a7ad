import ./ranks { rank_of }

fn near(power: F32) -> Rank { rank_of(power, level: 1.0) }

fn roster_of(powers: [F32]) -> Roster<Int> {
  var roster = Roster<Int>.new(powers.size)
  for voice, power in powers { roster.put(voice, voice, near(power)) }
  roster
}

test "a newcomer takes the first of the quietest voices, if it's louder" {
  var roster = roster_of([0.5, 0.25, 3.0, 0.25])
  expect roster.choose(near(each(0.26, 100.0))) == 1
  expect roster.choose(near(each(0.0, 0.25))) is none
}

test "a free voice is taken before a silent one, even by a silent newcomer" {
  var roster = roster_of([0.0, 1.0, 1.0])
  roster.free(2)
  expect roster.choose(near(each(0.0, 5.0))) == 2
}

test "a voice that has grown quieter since the last search can be taken" {
  var roster = roster_of([1.0, 2.0])
  expect roster.choose(near(0.5)) is none
  roster.update(1, near(0.25))
  expect roster.choose(near(0.5)) == 1
}

test "with no voices, every newcomer goes without" {
  var roster = roster_of([])
  expect roster.choose(near(1.0)) is none
}
