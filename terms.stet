// The terms in which creaks.stet makes its claims. None of this is built.

part of creaks

spec fn Mixer.sound_of(self, object: Object) -> Sound? {
  _ = try @tag_of(object)
  @shelf.sound_of((try @entries.get(object.slot)).body)
}

spec fn Mixer.is_voice(self, voice: Int) -> Bool {
  0 <= voice < @banks.size * max_voices and voice % max_voices < @banks[voice / max_voices].voices()
}

// A voice as the plain version has it.
spec fn Mixer.plain(self, voice: Int) -> Playing {
  require @is_voice(voice)

  @banks[voice / max_voices].plain(voice % max_voices)
}
