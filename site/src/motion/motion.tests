import math { tau }
import ./filter { Order }
import ./traces { largest }

const hertz = 100.0

// A one-hertz wobble of 3 cm that swells and fades around the twentieth second.
fn wobble(t: F64) -> F64 { 3.0 * (tau * t).cos() * (-((t - 20.0) / 3.0).powi(2)).exp() }

fn speed(t: F64) -> F64 { (wobble(t + 1e-4) - wobble(t - 1e-4)) / 2e-4 }

fn sensed(error: F64) -> Traces {
  north = List.filled_by(4000, i => {
    t = F64(i) / hertz
    (speed(t + 1e-4) - speed(t - 1e-4)) / 2e-4 + error
  })

  Traces(north, north.map(value => -value), List.filled(4000, 0.0))
}

test "a known motion is recovered at every sample, in its own lane" {
  motion = Motion(sensed(0.0), hertz, Filter { step: 7, order: each(Order.all) })
  for i in 0..4000 {
    t = F64(i) / hertz
    expect motion.of(:velocity).lanes[0][i].is_near(speed(t), 0.02)
    expect motion.of(:displacement).lanes[0][i].is_near(wobble(t), 0.005)
    expect motion.of(:displacement).lanes[1][i].is_near(-wobble(t), 0.005)
  }

  expect largest(motion.of(:displacement).lanes[2]) == 0.0
}

test "an error of a ten-thousandth of g grows to 80 cm, unless it's filtered out" {
  unfiltered = Motion(sensed(0.1), hertz, none)
  expect unfiltered.of(:displacement).lanes[0][3999].is_near(80.0, 0.1)
  filtered = Motion(sensed(0.1), hertz, Filter { step: 7, order: :steep })
  expect largest(filtered.of(:displacement).lanes[0]).is_near(3.0, 0.01)
}

test "a jolt on the very first sample leaves no drift, even at the lowest rate and highest corner" {
  jolt = List.filled_by(6000, i => if i == 0 { 1000.0 } else { 0.0 })
  filter = Filter { step: each(7, 17, 20), order: each(Order.all) }
  displacement = Motion(Traces(jolt, jolt, jolt), 10.0, filter).of(:displacement).lanes[0]
  expect displacement[5999].abs() < 0.01 * largest(displacement)
}

expect integrate([0.0, 2.0, 4.0, 4.0], 2.0) == [0.0, 0.5, 2.0, 4.0]
