// A record with the settings that it's processed with, and what's left of them when its text is
// edited.
import ./motion/cleanup { Cleanup }
import ./motion/filter { Choice, Order }
import ./record/record { Record }
import ./record/station { Channel, Station }

// 0.1 Hz, which suits most strong-motion records.
const usual_corner: Choice = 7

pub data Settings { cleanup: Cleanup, corner: Choice, order: Order }

// What a record starts with, and what a reset goes back to.
pub fn Settings.new(station: Station) -> Settings {
  Settings { cleanup: Cleanup(station), corner: usual_corner, order: :steep }
}

pub data Work { record: Record, settings: Settings }

// Nothing carries over from another record, since one station's calibration would be wrong for
// another.
pub fn Work.new(take record: Record) -> Work { Work { settings: Settings(record.station), record } }

// The same work on a record that was just read, unless its rate or its samples differ. A gain or an
// azimuth that its text has changed wins over one that was set on the page.
pub fn Work.carried_to(self, record: Record) -> Work? {
  claim (result is not none)
    == (record.timeline.grid.rate == @record.timeline.grid.rate and every channel: Channel {
      record.timeline.readings(channel) == @record.timeline.readings(channel)
    })

  claim if result is some(work) {
    (before, after) = (@settings, work.settings)
    identical(work.record, record)
      and after.corner == before.corner
      and after.order == before.order
      and identical(after.cleanup, Cleanup {
        ..before.cleanup,
        gains: after.cleanup.gains,
        azimuth: after.cleanup.azimuth,
      })
  }

  // Processing the same text again changes nothing that an export is made from.
  claim if identical(record, @record) { result is some(work) and identical(work, self) }

  if not record.timeline.has_same_samples(@record.timeline) { return none }
  (was, now) = (@record.station, record.station)
  var cleanup = copy @settings.cleanup
  for lane in 0..3 {
    if now.gains[lane] != was.gains[lane] { cleanup.gains[lane] = now.gains[lane] }
  }

  if now.azimuth != was.azimuth { cleanup.azimuth = now.azimuth }
  Work { record, settings: Settings { ..@settings, cleanup } }
}
