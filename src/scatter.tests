fn share(scatter: Scatter, wave: Height, height: Height) -> F64 {
  F64(scatter.part(wave, height)) / F64(scatter.whole())
}

test "with a kappa of 1.5, a 4 m wave exceeds 4 m half the time, 8 m seldom, and 14 m never" {
  scatter = Scatter { kappa: 1.5, truncation: 3 }
  expect scatter.part(400, 100) == scatter.whole()
  expect 2 * scatter.part(400, 400) == scatter.whole()
  expect share(scatter, 400, 800).is_near(0.0424, 0.00005)
  expect scatter.part(400, 1400) == 0
}

test "any wave exceeds 0 m, and calm water exceeds nothing" (scatter: Scatter, height: Height) {
  expect scatter.part(0, height) == 0
  expect scatter.part(max(height, 1), 0) == scatter.whole()
}

test "with a kappa of 1, a wave exceeds just the heights below it" (truncation: Truncation) {
  scatter = Scatter { kappa: 1, truncation }
  expect [399, 400, 401].map(height => share(scatter, 400, height)) == [1.0, 0.0, 0.0]
}

test "a height that's exactly at the truncation is outside the scatter" {
  (scatter, low, high) = each(
    (Scatter { kappa: 2, truncation: 3 }, 1, 8),
    (Scatter { kappa: 3, truncation: 10 }, 1, 59_049),
    (Scatter { kappa: 1.01, truncation: 1 }, 100, 101),
    (Scatter { kappa: 1.01, truncation: 2 }, 10_000, 10_201),
    (Scatter { kappa: 1.44, truncation: 1.5 }, 125, 216),
  )

  for times in 1..=max_height / high {
    expect scatter.part(low * times, high * times) == 0
    expect scatter.part(high * times, low * times) == scatter.whole()
    expect scatter.part(low * times, high * times - 1) > 0
  }
}

fn phi(z: F64) -> F64 { 0.5 * (-z / F64(2).sqrt()).erfc() }

// Checks a wave's part at every height against the formula, and that it never rises.
fn check_wave(scatter: Scatter, wave: Height) {
  n = F64(scatter.truncation)
  for height in 1..=max_height {
    z = (F64(height) / F64(wave)).ln() / F64(scatter.kappa).ln()
    part = scatter.part(wave, height)
    expect part <= scatter.part(wave, height - 1)
    if z < -n {
      expect part == scatter.whole()
    } else if z > n {
      expect part == 0
    } else {
      expect (share(scatter, wave, height) - (phi(n) - phi(z)) / (phi(n) - phi(-n))).abs() < 2e-10
    }
  }
}

test "a part is as the formula says, at the ends of each range" {
  scatter = Scatter { kappa: each(1.01, 1.45, 3), truncation: each(1, 2.3, 10) }
  check_wave(scatter, each(1, 400, max_height))
}

test "a part is as the formula says, with any settings" (scatter: Scatter, wave: Height) {
  if not scatter.is_exact() { check_wave(scatter, max(wave, 1)) }
}
