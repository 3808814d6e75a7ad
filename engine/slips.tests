test "slips are heard earliest first, and at one sample in the order that they were found" (
  samples: List<Offset>,
) {
  found = List.filled_by(samples.size, voice => Slip { voice: u32(voice), sample: samples[voice] })
  var slips = Slips(samples.size)

  // The second run shows that the first left nothing behind.
  for _ in 0..2 {
    for slip in found { slips.add(slip) }
    count = slips.sort(Int(samples.max() else 0) + 1)
    expect slips.sorted[..count] == found.sorted_by(slip => slip.sample)
  }
}
