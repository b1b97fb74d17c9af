// How far a peak can be trusted, whether it's along one direction or horizontal.
import ../record/marks { Marks }
import ./filter { Filter }

// How far a nearby filter may move a peak that's steady, and one that only shifts.
pub const steady_within = 0.1
pub const shifting_within = 0.3

// Only `steady` is presented as reliable.
pub table Verdict | label: Str {
  steady          | "Steady"
  gapped          | "Has filled gaps"
  shifting        | "Shifts with filter"
  sensitive       | "Depends on filter"
  suspect         | "Suspect record"
  clipped         | "Clipped: unreliable"
}

// What a peak came to with one of the nearby filters.
pub data Trial { filter: Filter, value: F64 }

// A peak's `value` with the chosen filter, what the nearby filters make of it, and its verdict.
pub type Judged {
  pub readonly value: F64,
  pub readonly trials: List<Trial>,
  pub readonly verdict: Verdict,
  has_gaps: Bool,
}
  // Unless it's clipped or suspect, it depends on the filter just when one moves it by over 30%.
  // Short of that, it shifts just when one moves it by over 10%.
  claim (@verdict is :clipped | :suspect)
    or (@verdict == :sensitive) == is_moved(@value, @trials, 0.3)
  claim (@verdict is :clipped | :suspect | :sensitive)
    or (@verdict == :shifting) == is_moved(@value, @trials, 0.1)

// A value that isn't a number counts as moved.
pub spec fn is_moved(value: F64, trials: [Trial], share: F64) -> Bool {
  any trial in trials { not ((trial.value - value).abs() <= share * value) }
}

pub fn Judged.new(value: F64, take trials: List<Trial>, marks: Marks, is_suspect: Bool) -> Judged {
  claim identical(result.value, value) and identical(result.trials, trials)
  claim (result.verdict == :clipped) == not marks.clipped.is_empty()
  claim (result.verdict == :suspect) == (is_suspect and marks.clipped.is_empty())
  claim result.verdict != :steady or marks.filled.is_empty()

  // Its gaps are always mentioned, by its verdict or beside it.
  claim (result.verdict == :gapped or result.hides_gaps()) == not marks.filled.is_empty()

  verdict = judge(value, trials, marks, is_suspect)
  Judged { value, trials, verdict, has_gaps: not marks.filled.is_empty() }
}

fn judge(value: F64, trials: [Trial], marks: Marks, is_suspect: Bool) -> Verdict {
  if not marks.clipped.is_empty() { return :clipped }
  if is_suspect { return :suspect }
  if not stay_within(shifting_within, value, trials) { return :sensitive }
  if not stay_within(steady_within, value, trials) { return :shifting }
  if marks.filled.is_empty() { :steady } else { :gapped }
}

fn stay_within(share: F64, value: F64, trials: [Trial]) -> Bool {
  trials.all(trial => (trial.value - value).abs() <= share * value)
}

// Whether it has filled gaps that its verdict doesn't mention, because there's something worse.
pub fn Judged.hides_gaps(self) -> Bool { @has_gaps and @verdict != :gapped }

pub fn Judged.lowest(self) -> F64 { @trials.map(trial => trial.value).min() else @value }

pub fn Judged.highest(self) -> F64 { @trials.map(trial => trial.value).max() else @value }

// How another value compares with this peak, where -0.25 is a quarter less.
pub fn Judged.change_to(self, other: F64) -> F64 {
  if @value == 0.0 { 0.0 } else { (other - @value) / @value }
}

pub fn Judged.widest_change(self) -> F64 { max(-@change_to(@lowest()), @change_to(@highest())) }
