// A peak value, and how far it can be trusted.
import ../record/marks { Marks }
import ./filter { Filter }
import ./motion { Quantity }
import ./rotation { Direction }
import ./traces

// How far a nearby filter may move a peak that's steady, and one that only shifts.
pub const steady_within = 0.1
pub const shifting_within = 0.3

// Only `steady` is presented as reliable.
pub table Verdict | label: Str {
  steady          | "Steady"
  gapped          | "Has filled gaps"
  shifting        | "Shifts with filter"
  sensitive       | "Depends on filter"
  suspect         | "Suspect record"
  clipped         | "Clipped: unreliable"
}

// What a peak came to with one of the nearby filters.
pub data Trial { filter: Filter, value: F64 }

// `value` is the greatest distance from zero with the chosen filter, and `index` is its sample.
pub type Peak {
  pub readonly quantity: Quantity,
  pub readonly direction: Direction,
  pub readonly value: F64,
  pub readonly index: Size,
  pub readonly trials: List<Trial>,
  pub readonly verdict: Verdict,
  has_gaps: Bool,
}
  // No nearby filter moves a steady peak by more than a tenth.
  claim @verdict != :steady
    or every trial in @trials { (trial.value - @value).abs() <= 0.1 * @value }
  // Unless it's clipped or suspect, it depends on the filter just when one moves it by over 30%.
  // Short of that, it shifts just when one moves it by over 10%.
  claim (@verdict is :clipped | :suspect)
    or (@verdict == :sensitive) == is_moved(@value, @trials, 0.3)
  claim (@verdict is :clipped | :suspect | :sensitive)
    or (@verdict == :shifting) == is_moved(@value, @trials, 0.1)

// A value that isn't a number counts as moved.
pub spec fn is_moved(value: F64, trials: [Trial], share: F64) -> Bool {
  any trial in trials { not ((trial.value - value).abs() <= share * value) }
}

pub fn Peak.new(
  quantity: Quantity,
  direction: Direction,
  samples: [F64],
  take trials: List<Trial>,
  marks: Marks,
  is_suspect: Bool,
) -> Peak {
  claim result.quantity == quantity and result.direction == direction
  claim (result.verdict == :clipped) == not marks.clipped.is_empty()
  claim (result.verdict == :suspect) == (is_suspect and marks.clipped.is_empty())
  claim result.verdict != :steady or marks.filled.is_empty()
  claim identical(result.value, traces.largest(samples)) and identical(result.trials, trials)

  // Its gaps are always mentioned, by its verdict or beside it.
  claim (result.verdict == :gapped or result.hides_gaps()) == not marks.filled.is_empty()

  value = traces.largest(samples)
  index = samples.find_where(sample => sample.abs() == value) else 0
  verdict = judge(value, trials, marks, is_suspect)
  Peak { quantity, direction, value, index, trials, verdict, has_gaps: not marks.filled.is_empty() }
}

pub fn judge(value: F64, trials: [Trial], marks: Marks, is_suspect: Bool) -> Verdict {
  if not marks.clipped.is_empty() { return :clipped }
  if is_suspect { return :suspect }
  if not stay_within(shifting_within, value, trials) { return :sensitive }
  if not stay_within(steady_within, value, trials) { return :shifting }
  if marks.filled.is_empty() { :steady } else { :gapped }
}

fn stay_within(share: F64, value: F64, trials: [Trial]) -> Bool {
  trials.all(trial => (trial.value - value).abs() <= share * value)
}

// Whether it has filled gaps that its verdict doesn't mention, because there's something worse.
pub fn Peak.hides_gaps(self) -> Bool { @has_gaps and @verdict != :gapped }

pub fn Peak.lowest(self) -> F64 { @trials.map(trial => trial.value).min() else @value }

pub fn Peak.highest(self) -> F64 { @trials.map(trial => trial.value).max() else @value }

// How another value compares with this peak, where -0.25 is a quarter less.
pub fn Peak.change_to(self, other: F64) -> F64 {
  if @value == 0.0 { 0.0 } else { (other - @value) / @value }
}

pub fn Peak.widest_change(self) -> F64 { max(-@change_to(@lowest()), @change_to(@highest())) }
