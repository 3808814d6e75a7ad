// A rack is all of a mixer's banks. Its voice v is voice `v % max_voices` of bank `v / max_voices`.

import ./banks { Bank }
import ./friction { Wait }
import ./rows { Row, tick, zeros }
import ./samples { Stereo }
import ./slips { Slip, Slips }
import ./voices { max_voices }

// Whether these are the plain version's slips in the coming samples, for the first `count` banks.
pub spec fn are_slips_of(
  found: [Slip],
  rack: [Bank],
  count: Int,
  samples: Int,
  slide: Int,
) -> Bool {
  require count <= rack.size

  slips.are_of_voices_below(found, count * max_voices)
    and every slip in found { rack[slip.voice / max_voices].is_due(slip, samples, slide) }
    and every index in 0..count { rack[index].has_its_slips_in(found, samples, slide) }
}

// Fills `audio` with the next samples, which start at this one of a tick. The mixes are scratch
// space. In mono, `right_mix` is empty, and the sound is left in `left`.
internal inline fn run(
  edit rack: [Bank],
  slide: Wait,
  start: Size,
  edit mix: [Row],
  edit right_mix: [Row],
  edit audio: [Stereo],
  edit found: Slips,
) {
  require mix.size == audio.size, right_mix.is_empty() or right_mix.size == audio.size
  proved require audio.size <= min(slide + 1, tick - start) and found.waiting().is_empty()
  proved require every index, bank in rack {
    bank.first_voice == index * max_voices
      and bank.first_voice + bank.voices() <= found.sorted.size
      and bank.resonators.has_no_strike_from(start)
  }

  claim never panics
  claim every index, bank in rack { bank.has_run((old rack)[index], start, audio.size, slide) }
  claim are_slips_of(found.waiting(), old rack, rack.size, audio.size, slide)
  claim found.sorted.size == (old found).sorted.size
  claim if every bank in old rack { bank.is_idle() } {
    every sample in audio { identical(sample, Stereo {}) }
  }

  if rack.all(bank => bank.is_idle()) {
    audio.fill(Stereo {})
    return
  }

  mix.fill(zeros)
  right_mix.fill(zeros)
  for done, edit bank in rack {
    invariant every index in 0..rack.size {
      if index < done {
        rack[index].has_run((old rack)[index], start, audio.size, slide)
      } else {
        identical(rack[index], (old rack)[index])
      }
    }

    invariant are_slips_of(found.waiting(), old rack, done, audio.size, slide)

    if not bank.is_idle() { bank.run(slide, start, edit mix, edit right_mix, edit found) }
  }

  for sample, row in mix {
    right: F32 = if right_mix.is_empty() { 0.0 } else { rows.total(right_mix[sample]) }
    audio[sample] = Stereo { left: rows.total(row), right }
  }
}

pub inline fn end_tick(edit rack: [Bank]) {
  claim every index, bank in rack { bank.has_ended_tick((old rack)[index]) }

  for edit bank in rack { bank.end_tick() }
}

pub inline fn measure(edit rack: [Bank]) {
  claim every index, bank in rack { bank.has_measured((old rack)[index]) }

  for edit bank in rack { bank.measure() }
}
