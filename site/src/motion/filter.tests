import math { tau }

test "a tone keeps its timing, and is scaled as the Butterworth formula says" {
  filter = Filter { step: 10, order: each(Order.all) }
  frequency = each(0.1, 0.2, 0.4, 2.0)
  tone = List.filled_by(8000, i => (tau * frequency * F64(i) / 50.0).sin())
  var filtered = copy tone
  filter.apply(edit filtered, 50.0)
  gain = 1.0 / (1.0 + (0.2 / frequency).powi(2 * filter.order.poles))
  expect every i in 3500..4500 { filtered[i].is_near(gain * tone[i], 1e-3) }
}

test "the nearby filters run from half the corner to twice it, at both orders" {
  corners = [0.05, 0.063, 0.08, 0.1, 0.125, 0.16, 0.2]
  expect nearby(7).map(filter => filter.corner()) == corners[..] + corners
  expect nearby(7).count(filter => filter.order == :steep) == 7
}

test "three steps double any corner" {
  step = each(0..ladder.size - reach)
  expect (ladder[step + reach] / ladder[step]).is_near(2.0, 0.04)
}

test "ten steps multiply any corner by exactly ten" {
  step = each(0..ladder.size - 10)
  expect (ladder[step + 10] / ladder[step]).is_near(10.0, 1e-9)
}
