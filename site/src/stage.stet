// The pipeline's steps, as the page shows them.
import ./motion/analysis { Analysis }
import ./motion/cleanup { Cleanup }
import ./motion/ground { Ground }
import ./motion/motion { Quantity }
import ./motion/rotation { Direction }
import ./motion/traces { Traces }
import ./record/marks { Marks, covers }
import ./record/packets { Packet, is_reported }
import ./record/station { Channel, Limits, Rate }
import ./record/strikes { is_struck }
import ./record/timeline { Timeline }

// The last three have a `quantity`, since they're results, and so have peaks.
pub table Stage | title: Str      | unit: Str | quantity: Quantity? {
  order         | "Order packets" | "counts"  | none
  calibrate     | "Calibrate"     | "cm/s²"   | none
  level         | "Remove offset" | "cm/s²"   | none
  rotate        | "Rotate"        | "cm/s²"   | none
  filter        | "Filter drift"  | "cm/s²"   | :acceleration
  velocity      | "Velocity"      | "cm/s"    | :velocity
  displacement  | "Displacement"  | "cm"      | :displacement
}

pub table stage_of(quantity: Quantity) -> Stage {
  :acceleration => :filter
  :velocity     => :velocity
  :displacement => :displacement
}

// What the record looks like after this step.
pub fn Stage.traces(self, ground: Ground, analysis: Analysis) -> read Traces {
  match self {
    :order => ground.whole.counts
    :calibrate => ground.calibrated
    :level => ground.leveled
    :rotate => ground.rotated
    :filter => analysis.motion.of(:acceleration)
    :velocity => analysis.motion.of(:velocity)
    :displacement => analysis.motion.of(:displacement)
  }
}

// Which of the record's samples its traces begin with. Only step 1 has what's trimmed off.
pub fn Stage.first_sample(self, ground: Ground) -> Size {
  if self == :order { 0 } else { ground.kept.from }
}

pub fn Stage.lane_name(self, lane: Size) -> Str {
  if @is_rotated() { Direction.all[lane].label } else { Channel.all[lane].label }
}

pub fn Stage.marks(self, ground: Ground, lane: Size) -> read Marks {
  if @is_rotated() {
    ground.marks_along(Direction.all[lane])
  } else if self == :order {
    ground.whole.marks_on(Channel.all[lane])
  } else {
    ground.marks_on(Channel.all[lane])
  }
}

pub fn Stage.is_accumulated(self) -> Bool { self is :velocity | :displacement }

fn Stage.is_rotated(self) -> Bool { self is not :order | :calibrate | :level }

// From the packets to the first step's trace. A sample there is marked as filled unless a count
// came for it, every copy agrees and it isn't struck out. If it isn't marked, it's that count.
pub proof fn what_is_not_marked_was_measured(
  packets: [Packet],
  rate: Rate,
  limits: Limits,
  cleanup: Cleanup,
  analysis: Analysis,
  channel: Channel,
  index: Size,
) {
  claim if Timeline(packets, rate, limits) returns timeline
      and index < timeline.size
      and Ground(timeline, cleanup) returns ground {
    is_marked = covers(Stage.order.marks(ground, Int(channel)).filled, index)
    shown = Stage.order.traces(ground, analysis).lanes[Int(channel)][index]
    is_struck_out = is_struck(cleanup.strikes, channel, index)
    (is_marked or not is_struck_out)
      and (is_marked
        or any count: i32 { is_reported(packets, timeline.grid, channel, index, count) })
      and every count: i32 {
        if is_reported(packets, timeline.grid, channel, index, count) {
          if is_marked {
            is_struck_out or any other: i32 {
              other != count and is_reported(packets, timeline.grid, channel, index, other)
            }
          } else {
            identical(shown, F64(count))
          }
        }
      }
  }
}
