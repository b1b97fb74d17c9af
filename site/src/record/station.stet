// What has to be known about a station before its counts mean anything.

// Z points up. Y points a quarter turn clockwise from X, as seen from above.
pub table Channel | label: Str {
  x               | "X"
  y               | "Y"
  z               | "Z"
}

pub type Thousandths = Decimal(3)

// Samples a second.
pub type Rate = Thousandths where 10 <= it <= 1000

// Counts for one g. It's negative for a channel that's mounted or wired backward.
pub type Gain = F64 where 1.0 <= it.abs() <= 1e10

pub const gain_advice =
  "Give a number from 1 to 10 billion, with a minus sign if the channel is reversed."

// Where X points, in degrees clockwise from north.
pub type Azimuth = F64 where 0.0 <= it <= 360.0
pub const azimuth_advice = "Give an angle from 0 to 360."

// The lowest and highest counts that the sensor can report.
pub data Limits { low: i32, high: i32 } where low < high

// A range is often quoted as ±8192 when its top is really 8191, so one count short is a hit too.
pub fn Limits.is_hit_by(self, count: i32) -> Bool {
  claim if count <= @low + 1 or count >= @high - 1 { result }
  claim if @low + 1 < count < @high - 1 { not result }

  Int(count) <= Int(@low) + 1 or Int(count) >= Int(@high) - 1
}

pub data Station { name: Text, rate: Rate, gains: [Gain; 3], limits: Limits, azimuth: Azimuth }

pub fn hertz(rate: Rate) -> F64 { F64(rate.units) / 1000.0 }
