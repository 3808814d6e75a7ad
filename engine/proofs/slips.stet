// Why the counting sort puts each slip in a place of its own, and leaves no place empty.

part of slips

spec fn count_before(slips: [Slip], sample: Int) -> Int {
  slips.count(slip => slip.sample < sample)
}

// Where a slip belongs: after those at earlier samples, and those found before it at its own.
spec fn place_of(slips: [Slip], i: Int) -> Int {
  require 0 <= i < slips.size

  count_before(slips, slips[i].sample) + count_at(slips[..i], slips[i].sample)
}

proof fn counts_add_up(slips: [Slip], sample: Int) {
  claim count_before(slips, sample) + count_at(slips, sample) == count_before(slips, sample + 1)
}

proof fn place_is_inside(slips: [Slip], i: Int) {
  require 0 <= i < slips.size

  claim 0 <= place_of(slips, i) < count_before(slips, slips[i].sample + 1) <= slips.size
}

proof fn places_are_in_order(slips: [Slip], i: Int, j: Int) {
  require 0 <= i < slips.size, 0 <= j < slips.size

  claim if slips[i].sample < slips[j].sample or (slips[i].sample == slips[j].sample and i < j) {
    place_of(slips, i) < place_of(slips, j)
  }

  place_is_inside(slips, i)
}

// The slip that has `earlier` before it at a sample.
spec fn nth_at(slips: [Slip], sample: Int, earlier: Int) -> Int {
  require 0 <= earlier < count_at(slips, sample)

  claim 0 <= result < slips.size
    and slips[result].sample == sample
    and count_at(slips[..result], sample) == earlier

  rest = slips[..slips.size - 1]
  if earlier < count_at(rest, sample) { nth_at(rest, sample, earlier) } else { rest.size }
}

// The slip that belongs in a place, which is among those before a sample.
spec fn source_of(slips: [Slip], place: Int, sample: Int) -> Int {
  require 0 <= place < count_before(slips, sample)
  decreases sample

  claim 0 <= result < slips.size and place_of(slips, result) == place

  proof counts_add_up(slips, sample - 1)

  earlier = place - count_before(slips, sample - 1)
  if earlier < 0 { source_of(slips, place, sample - 1) } else { nth_at(slips, sample - 1, earlier) }
}

proof fn placing_sorts(found: [Slip], sorted: [Slip]) {
  require sorted.size == found.size
  require every i, slip in found {
    sorted.get(place_of(found, i)) is some(placed) and identical(placed, slip)
  }

  claim every slip in found { has(sorted, slip) }
  claim every slip in sorted { has(found, slip) }
  claim if are_in_order_of_voice(found) { are_in_order_of_time(sorted) }

  prove every place, slip in sorted { identical(slip, found[source_of(found, place, tick)]) }
  prove every j in 0..sorted.size {
    every i in 0..j {
      (first, second) = (source_of(found, i, tick), source_of(found, j, tick))
      sorted[i].sample < sorted[j].sample
        or (sorted[i].sample == sorted[j].sample and first < second)
    }
  } by {
    places_are_in_order(found, source_of(found, j, tick), source_of(found, i, tick))
  }
}
