const far = Gains { mono: 0.5, left: 0.1, right: 0.7 }

test "each gain glides in a straight line for 20 ms, rounded down, and then stays" {
  (rate, length) = each((8000, 160), (11_025, 220), (192_000, 3840))
  var glide = Glide(Gains {})
  glide.aim(far, rate)
  for step in 0..length {
    (gains, share) = (glide.after(step).gains(), F32(step) / F32(length))
    expect gains.mono.is_near(1.0 - 0.5 * share, 1e-6)
    expect gains.left.is_near(1.0 - 0.9 * share, 1e-6)
    expect gains.right.is_near(1.0 - 0.3 * share, 1e-6)
  }

  expect glide.after(each(length, length + 1, 100_000)).gains() == far
}

test "a glide goes on if it's given the same gains, and starts again if any differs" {
  var glide = Glide(Gains {})
  glide.aim(far, 8000)
  glide = glide.after(40)
  before = glide
  glide.aim(far, 8000)
  expect glide == before

  glide.aim(
    each(Gains { ..far, mono: 0.4 }, Gains { ..far, left: 0.2 }, Gains { ..far, right: 0.6 }),
    8000,
  )
  expect glide.samples_left == 160 and glide.gains() == before.gains()
}

test "however often a glide is aimed between two samples, it starts from where it was" {
  faint = Gains { mono: 0.000003, left: 0.0000006, right: 0.0000042 }
  var glide = Glide(faint)
  for turn in 0..1000 {
    glide.aim(if turn % 2 == 0 { Gains {} } else { far }, 48_000)
  }

  expect glide.gains() == faint
}
