// A game's physics keeps many objects trembling, too little to slip. These tests judge who should
// have a voice by what can be heard, and not by the mixer's own idea of loudness.
import creaks { Mixer }
import ./helpers { record }

test "a door that's eased open is heard, though another trembles in silence" {
  var mixer = Mixer(8000, voices: 1), heard = List<creaks.Noise>()
  (trembling, eased) = (mixer.add(creaks.door), mixer.add(creaks.door))
  for frame in 0..100 {
    mixer.move(trembling, speed: if frame % 2 == 0 { 0.005 } else { -0.005 }, pressure: 1.0)
    mixer.move(eased, speed: 0.005, pressure: 0.7)
    heard.extend(record(edit mixer, 160).noises)
  }

  expect heard.size >= 3 and heard.all(noise => noise.object == eased)
}
