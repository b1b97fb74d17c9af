// What a channel's own counts can show to be wrong with it. Any of these makes its peaks suspect.
import ./flatness { first_stuck_run, flat_tops, never_changes }
import ./marks { Span }
import ./spikes { spikes }
import ./station { Limits }
import ./timeline { max_samples }
import ./wraps { first_wrap }

// Its samples count from the record's first.
pub type Fault =
  | dead
  | spikes(indexes: List<Size>)
  | flat_tops(counts: List<i32>)
  | stuck(first_run: Span)
  | wrap(first_index: Size)

// `counts` begins at the record's sample `start`. Each search gives places in `counts`, so this
// adds `start` to them.
pub fn find_faults(counts: [i32?], start: Size, limits: Limits) -> List<Fault> {
  require start + counts.size <= max_samples
  claim never panics
  claim every fault: Fault { result.has(fault) == has_fault(counts, start, limits, fault) }
  claim result.is_empty()
    == (not never_changes(counts)
      and spikes(counts).is_empty()
      and flat_tops(counts).is_empty()
      and first_stuck_run(counts) is none
      and first_wrap(counts, limits) is none)

  var faults = List<Fault>()
  if never_changes(counts) { faults.push(:dead) }
  indexes = spikes(counts).map(place => Size(start + place))
  if not indexes.is_empty() { faults.push(:spikes(indexes)) }
  tops = flat_tops(counts)
  if not tops.is_empty() { faults.push(:flat_tops(tops)) }
  if first_stuck_run(counts) is some(run) {
    faults.push(:stuck(Span { from: start + run.from, to: start + run.to }))
  }

  if first_wrap(counts, limits) is some(place) { faults.push(:wrap(start + place)) }
  faults
}

spec fn has_fault(counts: [i32?], start: Size, limits: Limits, fault: Fault) -> Bool {
  match fault {
    :dead => never_changes(counts)
    :spikes(indexes) => {
      places = spikes(counts)
      not places.is_empty()
        and indexes.size == places.size
        and every i, index in indexes { index == start + places[i] }
    }
    :flat_tops(tops) => not tops.is_empty() and tops == flat_tops(counts)
    :stuck(run) => first_stuck_run(counts) is some(places)
      and run.from == start + places.from
      and run.to == start + places.to
    :wrap(index) => first_wrap(counts, limits) is some(place) and index == start + place
  }
}
