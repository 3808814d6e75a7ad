// The gains of a bank's voices. Each voice has a glide, and the vector code has a copy of that
// beside each of the voice's modes.

import ./glides { Glide }
import ./pans { Pans }
import ./places { Gains }
import ./resonators { Resonators }
import ./rows { Row, lanes, tick }
import ./voices { Voice, max_voices }

pub type Panner {
  pub readonly glides: List<Glide>,
  pans: List<Pans>,  // One for each row of the resonators.

  // The lanes whose copies have to be made again, which is done once, before they're next used.
  is_stale: [Bool; lanes] = [false; lanes],

  // Until a gain has been other than 1, mono is mixed the quick way, without them.
  is_needed: Bool = false,
}
  claim @glides.size <= max_voices
  claim @is_needed or every glide in @glides { glide.plain().stands_at(Gains {}) }

pub fn Panner.fits(self, resonators: Resonators) -> Bool { @pans.size == resonators.row_count() }

pub fn Panner.new(voices: Size, resonators: Resonators) -> Panner {
  require voices <= max_voices

  claim result.glides.size == voices and result.fits(resonators)

  Panner {
    glides: List.filled(voices, Glide(Gains {})),
    pans: List.filled(resonators.row_count(), Pans {}),
  }
}

// This has to be called whenever a voice's modes change too, since that moves those above them.
pub inline fn Panner.put(edit self, voice: Voice, glide: Glide) {
  require voice < @glides.size

  @glides[voice] = glide
  @is_stale[voice % lanes] = true
  if glide.to != Gains {} or not glide.is_settled() { @is_needed = true }
}

// Runs the resonators for one sample for each row of `mix`, starting at a sample of this tick, and
// adds each voice's sound to it, times its gain. In stereo, `mix` is the left ear's. In mono,
// `right_mix` is empty.
pub inline fn Panner.run(
  edit self,
  edit resonators: Resonators,
  start: Size,
  edit mix: [Row],
  edit right_mix: [Row],
) {
  require start + mix.size <= tick, @fits(resonators)
  require right_mix.is_empty() or right_mix.size == mix.size

  claim never panics
  claim resonators.has_run(old resonators, start, mix.size) and @fits(resonators)
  claim @glides.size == old @glides.size and every voice, glide in @glides {
    identical(glide.plain(), (old @glides)[voice].plain().after(mix.size))
  }

  if right_mix.is_empty() and not @is_needed {
    resonators.run(start, edit mix)
    return
  }

  @copy_glides(resonators)
  resonators.run_panned(start, edit @pans, edit mix, edit right_mix)
  for edit glide in @glides { glide = glide.after(mix.size) }
}

fn Panner.copy_glides(edit self, resonators: Resonators) {
  require @fits(resonators)

  claim never panics
  claim @fits(resonators)

  for lane in 0..lanes {
    if not replace(edit @is_stale[lane], false) { continue }
    for voice in lane..@glides.size by lanes {
      (start, end) = resonators.span_of(voice)
      pans.put_all(edit @pans[start..end], lane, @glides[voice])
    }
  }
}
