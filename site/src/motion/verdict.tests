import ../record/marks { Span }

const somewhere: List<Span> = [Span { from: 0, to: 1 }]

fn judged_with(
  other: F64,
  filled: List<Span> = [],
  clipped: List<Span> = [],
  is_suspect: Bool = false,
) -> Judged {
  trials = [100.0, other].map(value => Trial { filter: Filter { step: 7, order: :steep }, value })
  Judged(100.0, trials, Marks { filled, clipped }, is_suspect)
}

test "a peak's range is from the lowest that a nearby filter gives to the highest" {
  peak = judged_with(75.0)
  expect peak.lowest() == 75.0 and peak.highest() == 100.0 and peak.change_to(75.0) == -0.25
}

test "the verdict goes by the filter that moves the peak furthest, up or down" {
  expect judged_with(each(90.0, 110.0)).verdict == :steady
  expect judged_with(each(70.0, 89.0, 111.0, 130.0)).verdict == :shifting
  expect judged_with(each(69.0, 131.0, F64.nan())).verdict == :sensitive
}

test "a gap keeps a peak from being steady, and clipping outranks everything" {
  expect judged_with(100.0, filled: somewhere).verdict == :gapped
  expect judged_with(50.0, filled: somewhere).verdict == :sensitive
  expect judged_with(each(50.0, 100.0), filled: somewhere, clipped: somewhere).verdict == :clipped
}

test "a suspect record outranks all but clipping, and its gaps are still noted" {
  peak = judged_with(each(50.0, 80.0, 100.0), filled: somewhere, is_suspect: true)
  expect peak.verdict == :suspect and peak.hides_gaps()
  expect judged_with(100.0, clipped: somewhere, is_suspect: true).verdict == :clipped
}

test "the widest change is the larger of the fall and the rise" {
  expect judged_with(each(75.0, 125.0)).widest_change() == 0.25
}
