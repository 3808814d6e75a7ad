// The slips of one run. They're found voice by voice, and have to be heard sample by sample.

part proofs/slips

import ./rows { Offset, tick }

pub data Slip { voice: u32 = 0, loudness: F32 = 0.0, strength: F32 = 0.0, sample: Offset = 0 }

// Both lists have room for a slip of every voice, so that a run never allocates.
pub type Slips {
  count: Size = 0,
  found: List<Slip>,
  pub readonly sorted: List<Slip>,
  at_sample: [u32; tick] = [0; tick],  // How many were found at each sample.
}
  claim @count <= @found.size <= u32.max_value() and @sorted.size == @found.size
  claim every sample in 0..tick { @at_sample[sample] == count_at(@found[..@count], sample) }

spec fn count_at(slips: [Slip], sample: Int) -> Int { slips.count(slip => slip.sample == sample) }

// Those that have been added since the last sort.
pub spec fn Slips.waiting(self) -> [Slip] { @found[..@count] }

pub spec fn has(slips: [Slip], slip: Slip) -> Bool {
  any other in slips { identical(other, slip) }
}

pub spec fn are_in_order_of_voice(slips: [Slip]) -> Bool {
  every j in 0..slips.size {
    every i in 0..j { slips[i].voice < slips[j].voice }
  }
}

// Whether they're in order of voice, and all from voices below this one.
pub spec fn are_of_voices_below(slips: [Slip], end: Int) -> Bool {
  are_in_order_of_voice(slips) and slips.size <= end and every slip in slips { slip.voice < end }
}

pub spec fn has_one_at(slips: [Slip], voice: Int, sample: Int) -> Bool {
  any slip in slips { slip.voice == voice and slip.sample == sample }
}

pub spec fn extends(slips: [Slip], before: [Slip]) -> Bool {
  before.size <= slips.size and every at, slip in before { identical(slips[at], slip) }
}

// This is a strict order, so none is there twice.
pub spec fn are_in_order_of_time(slips: [Slip]) -> Bool {
  every j in 0..slips.size {
    every i in 0..j {
      slips[i].sample < slips[j].sample
        or (slips[i].sample == slips[j].sample and slips[i].voice < slips[j].voice)
    }
  }
}

pub fn Slips.new(voices: Size) -> Slips {
  require voices <= u32.max_value()

  claim result.sorted.size == voices and result.waiting().is_empty()

  Slips { found: List.filled(voices, Slip {}), sorted: List.filled(voices, Slip {}) }
}

pub inline fn Slips.add(edit self, slip: Slip) {
  require @count < @found.size

  claim never panics
  claim identical(@waiting(), (old self).waiting() + [slip]) and @sorted.size == old @sorted.size

  @found[@count] = slip
  @count += 1
  @at_sample[slip.sample] += 1
}

// Moves the slips to the start of `sorted`, earliest first, and returns how many there are. Those
// at one sample stay in the order that they were added. This is a counting sort, which has no
// branch that the data decides.
internal fn Slips.sort(edit self, samples: Size) -> Size {
  require samples <= tick
  proved require every slip in @waiting() { slip.sample < samples }
  spec found = (old self).waiting()

  claim never panics
  claim result == found.size and @waiting().is_empty() and @sorted.size == old @sorted.size

  // None is lost, and none is made up.
  claim every slip in found { has(@sorted[..result], slip) }
  claim every slip in @sorted[..result] { has(found, slip) }
  claim if are_in_order_of_voice(found) { are_in_order_of_time(@sorted[..result]) }

  if @count == 0 { return 0 }
  put_in_places(@found[..@count], samples, edit @at_sample, edit @sorted[..@count])
  proof placing_sorts(found, @sorted[..@count])
  @at_sample = [0; tick]
  replace(edit @count, 0)
}

inline fn put_in_places(found: [Slip], samples: Size, edit next: [u32; tick], edit sorted: [Slip]) {
  proved require samples <= tick and sorted.size == found.size <= u32.max_value()
  proved require every slip in found { slip.sample < samples }
  proved require every sample in 0..tick { next[sample] == count_at(found, sample) }

  claim every i, slip in found {
    sorted.get(place_of(found, i)) is some(placed) and identical(placed, slip)
  }

  var earlier: u32 = 0
  for sample in 0..samples {
    invariant earlier == count_before(found, sample)
    invariant every other in 0..tick {
      next[other]
        == if other < sample { count_before(found, other) } else { count_at(found, other) }
    }

    proof counts_add_up(found, sample)
    earlier += replace(edit next[sample], earlier)
  }

  for done, slip in found {
    invariant every sample in 0..samples {
      next[sample] == count_before(found, sample) + count_at(found[..done], sample)
    }

    invariant every i in 0..done {
      sorted.get(place_of(found, i)) is some(placed) and identical(placed, found[i])
    }

    proof place_is_inside(found, done)
    prove every i in 0..done { place_of(found, i) != place_of(found, done) } by {
      places_are_in_order(found, i, done)
    }

    sorted[next[slip.sample]] = slip
    next[slip.sample] += 1
  }
}
