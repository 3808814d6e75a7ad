// The mixer, and the calls by which a game sets its objects and its listener. handing_out.stet
// decides who has a voice, and rendering.stet runs the voices for each block.

part handing_out, rendering, mixer_terms, range_laws, proofs/mixers

import ./banks
import ./friction { Motion, Pace, Pressure, Speed }
import ./gliding { Gliding }
import ./materials { BadMaterial, Body, Material, SampleRate }
import ./places { BadPlace, BadRange, Direction, Gains, Listener, Place, Range }
import ./playing { Playing, Ranking }
import ./racks { Rack }
import ./ranks { Rank, rank_of }
import ./ringing { Ring }
import ./rosters { Roster }
import ./rows { tick }
import ./rubbing { Rubbing }
import ./samples { Sample, Stereo }
import ./shelves { Sound }
import ./slips { Slip, Slips }
import ./slots { Object, Slots }
import ./tails { Tail }
import ./tremors { Tremor }
import ./voices { Voices, max_groups, max_voices }

// Why a mixer was refused.
pub type BadMixer = sample_rate | voices

BadMixer is Shown {
  fn text(self) -> Text {
    match self {
      :sample_rate => "the sample rate must be from 8000 to 192,000"
      :voices => "the number of voices can't be negative"
    }
  }
}

// Why a motion was refused.
pub type BadMotion = speed | pressure | unknown_object

BadMotion is Shown {
  fn text(self) -> Text {
    match self {
      :speed => "speed must be from -1 to 1"
      :pressure => "pressure must be from 0 to 1"
      :unknown_object => "the object isn't in this mixer"
    }
  }
}

pub type Mixer {
  pub readonly sample_rate: SampleRate,
  pub readonly now: Int = 0,  // The number of samples that have been rendered.
  pace: Pace,
  listener: Listener = Listener {},
  slots: Slots,
  roster: Roster<Object>,
  measured_at: Int = 0,  // The time for which the roster's ranks are right.
  rack: Rack,
  tail: Tail,
  slips: Slips,
  noises: List<Noise>,      // Room for a run's, which is one for each voice.
  recent_noises: Size = 0,  // How many the last `render` returned.

  // What the last `render_with` passed to its closure. A claim of `render` shows that it is.
  heard: ProofOnly<List<Noise>> = proof_only([]),
}
  claim @pace.rate == F32(@sample_rate) and @pace.slide == @sample_rate.ceil_div(2000)
  claim @tail.samples_left() * 500 <= @sample_rate

  // The rack has the roster's voices, and no slip or strike is left over from an earlier run.
  claim @rack.voices == @roster.owners.size and 0 <= @measured_at <= @now
  claim @rack.has_no_strike_from(@now % tick)
  claim @noises.size == @roster.owners.size
  claim @slips.sorted.size == @roster.owners.size and @slips.waiting().is_empty()

  // A voice plays just while it has an owner.
  claim every voice, owner in @roster.owners {
    @is_voice(voice) and @plain(voice).is_in_use == (owner is not none)
  }

  // Each voice's owner is in the mixer and knows its voice, so no object has two.
  claim every voice, owner in @roster.owners {
    if owner is some(object) {
      @slots.tag_of(object) is some(tag) and tag.voice is some(held) and held == voice
    }
  }

  // An object that thinks it has a voice is that voice's owner, so no two share one.
  claim every slot, tag in @slots.tags {
    if tag.voice is some(voice) {
      voice < @roster.owners.size and @roster.owners[voice] is some(owner) and owner.slot == slot
    }
  }

  // No object has been followed past the present.
  claim every entry in @slots.entries { entry.kept_at <= @now }
  claim every tremor in @slots.tremors { tremor.until <= @now }

  // A voice plays its owner's material.
  claim every voice, owner in @roster.owners {
    if owner is some(object) {
      @slots.sound_of(object) is some(sound) and @plays(voice, sound)
    }
  }

  // A voice is heading for the gains that its owner's place and the listener give it.
  claim every voice, owner in @roster.owners {
    if owner is some(object) { @plain(voice).gliding.to == @gains_of(object) }
  }

  // Once the voices have been measured, the roster's record is current until the next sample.
  claim every voice, owner in @roster.owners {
    if owner is not none and @measured_at == @now {
      @plain(voice).is_measured() and @roster.ranks[voice] == ranks.encoded(@plain(voice).rank())
    }
  }
  claim every voice, owner in @roster.owners {
    owner is none or @plain(voice).expected_power >= 0.0
  }

  // An object keeps its own material for as long as it's in the mixer.
  claim every method {
    every object: Object {
      if (old self).slots.sound_of(object) is some(sound) and @slots.tag_of(object) is not none {
        identical(@slots.sound_of(object), some(sound))
      }
    }
  }

// `sample_rate` is from 8000 to 192,000. `voices` is the most objects that can sound at once. Any
// number can be added.
pub fn Mixer.new(sample_rate: Int, voices: Int) -> Mixer fails BadMixer {
  claim if not 8000 <= sample_rate <= 192_000 {
    fails :sample_rate
  } else if voices < 0 {
    fails :voices
  } else {
    succeeds
  }

  claim if succeeds {
    result.roster.owners.size == voices and result.is_idle() and result.tail.samples_left() == 0
  }

  claim if succeeds { result.sample_rate == sample_rate and result.now == 0 }

  rate = SampleRate.of(sample_rate) else fail :sample_rate
  if voices < 0 { fail :voices }
  if voices > u32.max_value() { shelves.out_of_room() }
  Mixer {
    sample_rate: rate,
    pace: Pace(rate),
    slots: Slots(),
    roster: Roster<Object>.new(voices),
    rack: Rack(voices),
    tail: Tail(rate),
    slips: Slips(voices),
    noises: List.filled(voices, no_noise),
  }
}

// Adds an object, at rest and with no place. It takes no voice until it moves.
pub fn Mixer.add(edit self, material: Material) -> Object fails BadMaterial {
  claim succeeds == material.is_allowed(@sample_rate)
  claim if fails { identical(self, old self) }
  claim if succeeds {
    @slots.sound_of(result) is some(sound) and sound.is_of(Body(material, @sample_rate))
  }

  // The object is a new one, and the others are left as they were.
  claim if succeeds {
    (old self).slots.tag_of(result) is none and @slots.tag_of(result) is not none
  }

  claim every other: Object {
    (succeeds and other == result) or @slots.tag_of(other) == (old self).slots.tag_of(other)
  }

  claim @differs_only_at(none, old self) and identical(@tail, old @tail)
  claim if succeeds {
    @keeps_surfaces_but_for(result, old self) and not @has_voice(result)
  }

  // Nothing is left of an object that had its slot before.
  claim if succeeds {
    contact = @slots.entries[result.slot].contact
    contact.is_fresh() and identical(@slots.tremors[result.slot], Tremor(contact.seed))
  }

  claim every slot, place in @slots.places {
    if succeeds and slot == result.slot {
      place is none
    } else {
      identical(place, old @slots.places[slot])
    }
  }

  @slots.add(Body(material, @sample_rate))
}

// Forgets an object, and cuts off its sound. Returns false if it had already been removed.
pub fn Mixer.remove(edit self, object: Object) -> Bool {
  claim never panics
  claim @differs_only_at((old self).voice_of(object), old self)
  claim @keeps_surfaces_but_for(object, old self)
  claim result == ((old self).slots.tag_of(object) is not none)
  claim result or identical(self, old self)
  claim (old self).has_voice(object) or identical(@tail, old @tail)
  claim not @has_voice(object) and @slots.tag_of(object) is none
  claim every other: Object {
    other == object or @slots.tag_of(other) == (old self).slots.tag_of(other)
  }

  tag = @slots.tag_of(object) else return false
  if tag.voice is some(voice) { @free(voice) }
  @slots.remove(object)
  true
}

// Sets an object's motion, from the next sample until it's set again. `speed` is from -1 to 1, and
// its sign is the direction. `pressure` is from 0 to 1. If either is 0, the object is at rest.
//
// If it needs a voice and none is free, the quietest object is dropped, which may be this one. Any
// that's out of range goes before any that isn't. A dropped object asks again the next time that
// it's moved. Its strain follows its motion meanwhile, but if that's far enough to slip, the slip
// is lost.
pub fn Mixer.move(edit self, object: Object, speed: F32, pressure: F32) fails BadMotion {
  claim succeeds
    == ((old self).slots.tag_of(object) is not none
      and -1.0 <= speed <= 1.0
      and 0.0 <= pressure <= 1.0)
  claim if fails { identical(self, old self) }
  claim never panics
  claim terminates
  claim never allocates
  claim never frees

  // The object has its motion, with a voice or without, and no other voice is touched.
  claim if succeeds {
    @has_moved(
      object,
      Motion { speed, pressure, trembled: @slots.tremors[object.slot].reach(@sample_rate) },
      old self,
    )
  }

  claim @differs_only_at(@voice_of(object), old self)
  claim @keeps_surfaces_but_for(object, old self)
  claim if succeeds and (speed.abs() < 0.0001 or pressure < 0.001) { @is_at_rest(object) }

  // It counts as trembling only if it has turned back twice, and no other object's count changes.
  claim if succeeds and (old self).slots.tremors[object.slot].is_steady_at(speed) {
    identical(@slots.tremors[object.slot].reach(@sample_rate), 0.0)
  }

  claim every slot, tremor in @slots.tremors {
    slot == object.slot or identical(tremor, old @slots.tremors[slot])
  }

  // Once it has trembled for a second, it's only as loud as its ringing, and drops nobody in range.
  claim if succeeds and @slots.tremors[object.slot].samples >= @sample_rate {
    if @voice_of(object) is some(voice) {
      @plain(voice).expected_power == 0.0 and (old self).is_for_the_taking(voice, object)
    }
  } by {
    motion_counts_for_nothing(
      self,
      object,
      Motion { speed, pressure, trembled: @slots.tremors[object.slot].reach(@sample_rate) },
      old self,
    )
  }

  // An object that's out of range never takes a voice from another.
  claim if (old self).is_out_of_range(object) {
    every voice, owner in old @roster.owners { owner is none or @roster.owners[voice] == owner }
  }

  // No object in range is dropped or refused a voice while one that's out of range has one.
  claim every owner in old @roster.owners {
    if owner is some(dropped) and not @has_voice(dropped) and not @is_out_of_range(dropped) {
      (old self).has_all_voices_in_range()
    }
  }

  claim if succeeds and speed.abs() >= 0.0001 and pressure >= 0.001 {
    @has_voice(object) or @is_out_of_range(object) or (old self).has_all_voices_in_range()
  }

  // No object is forgotten.
  claim every other: Object {
    (@slots.tag_of(other) is none) == ((old self).slots.tag_of(other) is none)
  }

  // Nobody is dropped while a voice is free, or while somebody quieter has one.
  claim every lost, owner in old @roster.owners {
    if owner is some(dropped) and not @has_voice(dropped) {
      every voice, keeper in @roster.owners {
        keeper is not none and (old self).plain(lost).power() <= @plain(voice).power()
      }
    }
  }

  // Only a drop adds to the tail.
  claim identical(@tail, old @tail)
    or (@voice_of(object) is some(taken)
      and (old self).roster.owners[taken] is some(dropped)
      and dropped != object)

  tag = @slots.tag_of(object) else fail :unknown_object

  // This is most calls, so it's spared the comparisons that a speed near 0 is sure to pass.
  was_at_rest = tag.voice is none and @slots.entries[object.slot].contact.is_at_rest()
  if was_at_rest and friction.is_still(speed) and Pressure.of(pressure) is not none { return }

  var motion = Motion {
    speed: Speed.of(speed) else fail :speed,
    pressure: Pressure.of(pressure) else fail :pressure,
  }

  motion.trembled = @catch_up(object, motion)
  if tag.voice is some(voice) {
    @steer(voice, motion)
  } else if motion.is_rest() {
    @steer_unheard(object, motion)
  } else {
    @ask_for_voice(object, motion)
  }
}

// Gives an object a place, or takes it away. With none, it's always where the listener is. If it
// has a voice, its gains glide to those of the new place.
pub fn Mixer.place(edit self, object: Object, place: Place?) fails BadPlace {
  claim succeeds == ((old self).slots.tag_of(object) is not none)
  claim if fails { identical(self, old self) }
  claim never panics
  claim terminates
  claim never allocates
  claim never frees
  claim if succeeds {
    identical(@slots.places, (old @slots.places).with_item_at(object.slot, place))
  }

  claim identical(@listener, old @listener) and @has_only_aimed(old self)

  tag = @slots.tag_of(object) else fail :unknown_object
  @slots.place(object, place)
  if tag.voice is some(voice) {
    @rack.aim(voice, @listener.gains_of(place), @sample_rate)
    rerank(edit @roster, @rack, voice)
  }
}

// Sets where the listener is, and which way its right ear points. Each voice glides to its new
// gains. The listener keeps its range.
pub fn Mixer.move_listener(edit self, place: Place, right_ear: Direction) {
  claim never panics
  claim terminates
  claim never allocates
  claim never frees
  claim identical(@listener, Listener { place, right_ear, range: old @listener.range })
  claim identical(@slots.places, old @slots.places) and @has_only_aimed(old self)

  @set_listener(Listener { ..@listener, place, right_ear })
}

// Gives the listener a range, from 1 to 100,000 metres, or takes it away. An object that's farther
// off than that is silent and makes no noises. If it's ringing aloud, it first fades to silence,
// so as not to click.
pub fn Mixer.set_range(edit self, metres: F32?) fails BadRange {
  claim fails == (metres is some(given) and not 1.0 <= given <= 100_000.0)
  claim if fails { identical(self, old self) }
  claim never panics
  claim terminates
  claim never allocates
  claim never frees
  claim if succeeds { @listener.range == metres and @has_only_aimed(old self) }
  claim identical(@listener, Listener { ..old @listener, range: @listener.range })
  claim identical(@slots.places, old @slots.places)

  range = if metres is some(given) { some(Range.of(given) else fail BadRange {}) } else { none }
  @set_listener(Listener { ..@listener, range })
}

// Whether the object has a voice. Without one, it's silent and makes no noises.
pub fn Mixer.has_voice(self, object: Object) -> Bool {
  claim result == @roster.owners.has(object)

  @slots.tag_of(object)?.voice is not none
}

// Follows an object's last motion up to now, notes its new one, and returns how far it has
// trembled.
inline fn Mixer.catch_up(edit self, object: Object, motion: Motion) -> F32 {
  proved require @slots.tag_of(object) is not none

  claim @differs_only_in_slot(object.slot, old self)
  claim identical(result, @slots.tremors[object.slot].reach(@sample_rate))
  claim if (old self).slots.tremors[object.slot].is_steady_at(motion.speed) {
    identical(result, 0.0)
  }

  claim if @slots.tags[object.slot].voice is none {
    @slots.entries[object.slot].kept_at == @now
      and identical(@kept_rubbing(object), (old self).kept_rubbing(object))
  }

  contact = if @slots.tags[object.slot].voice is some(voice) {
    @rack.contact(voice)
  } else {
    @slots.run_unheard(object, @now)
  }

  @slots.follow_tremor(object, contact, motion, @now)
  @slots.tremors[object.slot].reach(@sample_rate)
}

inline fn Mixer.steer_unheard(edit self, object: Object, motion: Motion) {
  proved require @slots.tag_of(object) is not none and @slots.entries[object.slot].kept_at == @now

  claim @differs_only_in_slot(object.slot, old self)
    and identical(@slots.tremors, old @slots.tremors)
  claim @has_moved_unheard(object, motion, old self)

  @slots.move_unheard(object, motion, @pace)
}

fn Mixer.steer(edit self, voice: Size, motion: Motion) {
  proved require voice < @roster.owners.size and @roster.owners[voice] is not none

  claim never panics
  claim identical(@roster.owners, old @roster.owners)
  claim @differs_only_at(voice, old self) and @has_same_tones(voice, old self)
  claim identical(@plain(voice), banks.moved((old self).plain(voice), motion, @pace))

  @rack.move(voice, motion, @pace)
  rerank(edit @roster, @rack, voice)
}

fn Mixer.set_listener(edit self, listener: Listener) {
  claim never panics
  claim identical(@listener, listener)
  claim identical(@slots.places, old @slots.places) and @has_only_aimed(old self)

  @listener = listener
  for voice in 0..@roster.owners.size {
    invariant identical(@roster.owners, old @roster.owners) and @rack.has_same_resonators(old @rack)
    invariant every other, holder in @roster.owners {
      plain = (old self).plain(other)
      gliding = if other < voice and holder is some(object) {
        (old self).aimed(other, @listener.plain_gains(@slots.places[object.slot]))
      } else {
        plain.gliding
      }

      identical(@rack.plain(other), Playing { ..plain, gliding })
        and if holder is not none and @measured_at == @now {
          @roster.ranks[other] == ranks.encoded(Playing { ..plain, gliding }.rank())
        }
    }

    owner = @roster.owners[voice] else continue
    @rack.aim(voice, @listener.gains_of(@slots.places[owner.slot]), @sample_rate)
    rerank(edit @roster, @rack, voice)
  }
}
