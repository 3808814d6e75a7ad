// The terms and lemmas that only the proofs of resonators.stet use.

part of resonators

// Whether a lane has this tone, with no strike to come.
spec fn Modes.has(self, lane: Int, ring: Ring) -> Bool {
  require 0 <= lane < lanes

  identical(@ring(lane), ring) and @struck_at[lane] == tick
}

spec fn Modes.is_same_in(self, lane: Int, other: Modes) -> Bool {
  require 0 <= lane < lanes

  identical(@ring(lane), other.ring(lane))
    and identical(@strike[lane], other.strike[lane])
    and @struck_at[lane] == other.struck_at[lane]
}

spec fn differ_only_in(rows: [Modes], before: [Modes], lane: Int) -> Bool {
  rows.size == before.size and every row in 0..rows.size {
    every k in 0..lanes { k == lane or rows[row].is_same_in(k, before[row]) }
  }
}

proof fn has_no_tones(resonators: Resonators, lane: Int, tier: Int) {
  require 0 <= lane < lanes, 0 <= tier <= tiers
  require every voice in 0..max_voices { resonators.tones(voice) == 0 }

  claim resonators.starts[tier][lane] == 0

  if tier > 0 {
    has_no_tones(resonators, lane, tier - 1)
    prove resonators.tones((tier - 1) * lanes + lane) == 0
  }
}

spec fn Modes.has_rung(self, before: Modes, start: Int, samples: Int) -> Bool {
  @struck_at == before.struck_at
    and identical(@strike, before.strike)
    and every k in 0..lanes { identical(@ring(k), before.rung(k, start, samples)) }
}

// Whether the rows have rung for some samples, and the lowest `done` of them for some more.
spec fn have_rung(
  rows: [Modes],
  before: [Modes],
  done: Int,
  start: Int,
  samples: Int,
  more: Int,
) -> Bool {
  rows.size == before.size and every at, row in rows {
    row.has_rung(before[at], start, samples + if at < done { more } else { 0 })
  }
}

spec fn is_mixed(
  sum: Row,
  rows: [Modes],
  height: Int,
  start: Int,
  sample: Int,
  under: Row,
) -> Bool {
  height <= rows.size and every k in 0..lanes {
    identical(sum[k], mixed(rows, height, k, start, sample, under[k]))
  }
}

proof fn blank_stays_blank(row: Modes, lane: Int, start: Int, samples: Int) {
  require 0 <= lane < lanes, row.is_blank(lane), start + samples <= tick
  decreases max(samples, 0)

  claim row.rung(lane, start, samples).is_silent()

  if samples > 0 { blank_stays_blank(row, lane, start, samples - 1) }
}

proof fn blanks_add_nothing(
  resonators: Resonators,
  height: Int,
  lane: Int,
  start: Int,
  sample: Int,
  under: F32,
) {
  require 0 <= lane < lanes, resonators.starts[tiers][lane] <= height <= resonators.height
  require start + sample < tick
  decreases height

  spec sound = resonators.sound(lane, start, sample, under)

  claim if sound.abs() <= F32.max_value() {
    mixed(resonators.rows[..resonators.height], height, lane, start, sample, under) == sound
  }

  if height > resonators.starts[tiers][lane] {
    blanks_add_nothing(resonators, height - 1, lane, start, sample, under)
    blank_stays_blank(resonators.rows[height - 1], lane, start, sample + 1)
  }
}

spec fn Modes.has_ended_tick(self, before: Modes) -> Bool {
  every k in 0..lanes { @has(k, before.ring(k).unless_faint()) }
}

proof fn new_tones_have_no_power(resonators: Resonators, voice: Int, modes: [Mode], tones: Int) {
  require 0 <= voice < max_voices, tones <= modes.size
  decreases max(tones, 0)

  claim if every tone, mode in modes {
    0.0 <= mode.gain <= 1.0 and identical(resonators.ring(voice, tone), Ring { mode })
  } {
    identical(resonators.power(voice, tones), 0.0)
  }

  if tones > 0 {
    new_tones_have_no_power(resonators, voice, modes, tones - 1)
    new_tone_adds_no_power(modes[tones - 1])
  }
}

proof fn new_tone_adds_no_power(mode: Mode) {
  spec power = Ring { mode }.power()

  claim if 0.0 <= mode.gain <= 1.0 { power == 0.0 and identical(0.0 + power, 0.0) }
}
