// One station's record of one tremor, with its packets put in order.
import ./packets { Grid, Packet, Time }
import ./station { Station }
import ./timeline { Timeline }

// `start` is the time of the first sample, as it was written.
pub data Record {
  station: Station,
  start: Text,
  has_times: Bool,
  timeline: Timeline,
  tally: Tally,
  is_simulated: Bool = false,
}

// How the packets arrived. A duplicate isn't also counted as late or off the grid.
pub data Tally { received: Int, duplicates: Int = 0, late: Int = 0, off_grid: Int = 0 }

pub fn Tally.new(packets: [Packet], grid: Grid) -> Tally {
  var tally = Tally { received: packets.size }
  var seen = Set<Packet>(), newest: [Time; 3] = [grid.start; 3]
  for packet in packets {
    if seen.has(packet) {
      tally.duplicates += 1
      continue
    }

    seen.add(packet)
    edit latest = newest[Int(packet.channel)]
    if packet.time < latest { tally.late += 1 } else { latest = packet.time }
    if is_off_grid(packet.time, grid) { tally.off_grid += 1 }
  }

  tally
}

// Whether putting a time on the grid moves it by more than a quarter of a sample.
fn is_off_grid(time: Time, grid: Grid) -> Bool {
  position = F64(time - grid.start) / 1e6 * station.hertz(grid.rate)
  (position - position.round()).abs() > 0.25
}
