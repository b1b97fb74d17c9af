// A record with the settings that it's processed with, and what's left of them when its text is
// edited.
import ./motion/cleanup { Cleanup }
import ./motion/filter { Choice, Order }
import ./record/record { Record }
import ./record/station { Channel }

pub data Work { record: Record, cleanup: Cleanup, corner: Choice, order: Order }

// The same work on a record that was just read, unless its rate or its samples differ. A gain or an
// azimuth that its text has changed wins over one that was set on the page.
pub fn Work.carried_to(self, record: Record) -> Work? {
  claim (result is not none)
    == (record.timeline.grid.rate == @record.timeline.grid.rate and every channel: Channel {
      record.timeline.readings(channel) == @record.timeline.readings(channel)
    })

  claim if result is some(work) {
    identical(work.record, record)
      and work.corner == @corner
      and work.order == @order
      and identical(work.cleanup, Cleanup {
        ..@cleanup,
        gains: work.cleanup.gains,
        azimuth: work.cleanup.azimuth,
      })
  }

  // Processing the same text again changes nothing that an export is made from.
  claim if identical(record, @record) { result is some(work) and identical(work, self) }

  if not record.timeline.has_same_samples(@record.timeline) { return none }
  (was, now) = (@record.station, record.station)
  var cleanup = copy @cleanup
  for lane in 0..3 {
    if now.gains[lane] != was.gains[lane] { cleanup.gains[lane] = now.gains[lane] }
  }

  if now.azimuth != was.azimuth { cleanup.azimuth = now.azimuth }
  Work { record, cleanup, corner: @corner, order: @order }
}
