import ../motion/analysis { Analysis }
import ../motion/cleanup { Cleanup }
import ../motion/ground { Ground }
import ../motion/motion { Quantity }
import ../motion/rotation { Direction }
import ../record/reader { read_record }

fn analyze(example: Example, corner: Int) -> Analysis {
  record = read_record(example.text())
  Analysis(Ground(record.timeline, Cleanup(record.station)), corner, :steep)
}

// The furthest that the pipeline's displacement is from the truth, as a share of the peak. The
// corner is 0.05 Hz, which is below all of the true motion.
fn error_in(example: Example, direction: Direction) -> F64 {
  scene = example.scene()
  truth = scene.truth()[Int(direction)]
  analysis = analyze(example, 4)
  var worst = 0.0
  for i, found in analysis.motion.of(:displacement).lanes[Int(direction)] {
    worst = max(worst, (found - truth.displacement(F64(i) / F64(scene.rate))).abs())
  }

  worst / analysis.peak(:displacement, direction).judged.value
}

test "from text to displacement, the lake bed's true motion is recovered" {
  expect error_in(:lake, each(Direction.all)) < 0.01
}

test "so is the coast's, through a turned sensor and a patchy link" {
  expect error_in(:coast, each(Direction.north, :east)) < 0.03
}

fn verdicts_by_quantity(example: Example) -> List<Text> {
  analysis = analyze(example, 7)
  Quantity.all.map(quantity => {
    Direction.all.map(direction => analysis.peak(quantity, direction).judged.verdict.name).join(" ")
  })
}

test "each example shows what it's there to show" {
  expect verdicts_by_quantity(:lake)
    == ["steady steady steady", "steady steady steady", "steady steady steady"]
  expect verdicts_by_quantity(:fault).all(row => row.starts_with("clipped clipped "))
  expect verdicts_by_quantity(:coast)[0] == "steady steady gapped"
  expect verdicts_by_quantity(:coast)[2].contains("sensitive")
}
