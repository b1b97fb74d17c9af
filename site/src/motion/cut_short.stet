// Signs that a record began or ended while the ground was shaking.
import ../record/marks { Span }
import ../record/station { Channel }
import ../record/strikes { Measured }
import ../record/timeline { Timeline }
import ./traces { Traces, largest }

// Whether the stretch that's taken to be at rest reaches a tenth of the strongest shaking.
pub fn is_moving_at_start(leveled: Traces, rest_samples: Size) -> Bool {
  require rest_samples <= leveled.size
  claim never panics
  claim result == any channel: Channel {
    any place in 0..rest_samples {
      leveled.lanes[Int(channel)][place].abs() > still_within(leveled)
    }
  }

  still = still_within(leveled)
  Channel.all.any(channel => {
    leveled.lanes[Int(channel)][..rest_samples].any(sample => sample.abs() > still)
  })
}

// The ground counts as still up to a tenth of the strongest shaking on any channel.
pub fn still_within(leveled: Traces) -> F64 { 0.1 * largest(leveled.lanes.map(largest)) }

// A rate's units are thousandths of a sample a second.
pub spec fn is_in_last_5_s(timeline: Timeline, kept: Span, place: Int) -> Bool {
  (kept.size() - place) * 1000 <= 5 * timeline.grid.rate.units
}

// Only what was measured in the last 5 s counts, since a fill says nothing about the ground.
pub fn is_moving_at_end(
  timeline: Timeline,
  measured: Measured,
  kept: Span,
  leveled: Traces,
) -> Bool {
  require leveled.size == kept.size() and kept.to <= measured.size
  claim never panics
  claim result == any place in 0..kept.size() {
    any channel: Channel {
      is_in_last_5_s(timeline, kept, place)
        and measured.on(channel)[kept.from + place] is not none
        and leveled.lanes[Int(channel)][place].abs() > still_within(leveled)
    }
  }

  still = still_within(leveled)
  from = max(kept.size() - 5 * timeline.grid.rate.units / 1000, 0)
  for place in from..kept.size() {
    is_moving = Channel.all.any(channel => {
      measured.on(channel)[kept.from + place] is not none
        and leveled.lanes[Int(channel)][place].abs() > still
    })

    if is_moving { return true }
  }

  false
}
