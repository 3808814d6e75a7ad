// The slips of one run. They're found voice by voice, and have to be heard sample by sample.

import ./rows { Offset, tick }

pub data Slip { voice: u32 = 0, loudness: F32 = 0.0, sample: Offset = 0 }

// Both lists have room for a slip of every voice, so that a run never allocates.
pub type Slips {
  count: Size = 0,
  found: List<Slip>,
  sorted: List<Slip>,
  at_sample: [u32; tick] = [0; tick],  // How many were found at each sample.
}

pub fn Slips.new(voices: Size) -> Slips {
  Slips { found: List.filled(voices, Slip {}), sorted: List.filled(voices, Slip {}) }
}

pub inline fn Slips.add(edit self, slip: Slip) {
  @found[@count] = slip
  @count += 1
  @at_sample[slip.sample] += 1
}

// Visits and forgets the slips, earliest first. Those at one sample stay in the order that they
// were added. This is a counting sort, which has no branch that the data decides.
pub fn Slips.drain(edit self, samples: Size, visit: fn(Slip)) {
  require samples <= tick

  if @count == 0 { return }

  var earlier: u32 = 0
  for edit count in @at_sample[..samples] { earlier += replace(edit count, earlier) }
  for slip in @found[..@count] {
    @sorted[@at_sample[slip.sample]] = slip
    @at_sample[slip.sample] += 1
  }

  @at_sample = [0; tick]
  for slip in @sorted[..replace(edit @count, 0)] { visit(slip) }
}
