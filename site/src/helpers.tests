// Records whose answers can be worked out by hand, for the page's tests.
import math { tau }
import test_tabs { BrowserTab, becomes_true, open_tab, role }

// A burst that's strongest 20 s in, at sample 1000 of 2001. A count is 0.01 cm/s².
fn burst(size: F64, frequency: F64, offset: Int, i: Int) -> Int {
  t = F64(i) / 50.0 - 20.0
  offset
    + (100.0 * size * (tau * frequency * t).cos() * (-(t / 5.0).powi(2)).exp()).round()
      .to_int_clamped()
}

// X has 100 cm/s² at 1 Hz, Y has 40 at 2 Hz and Z has 20 at 0.5 Hz. They rest at 5, -3 and 10
// cm/s². X points east, so Y points south. `lost` names the one-second packets to leave out, such
// as "Z 30".
pub fn bench_record(limit: Int = 20_000, lost: List<Text> = []) -> Text {
  var text = "station: Test bench\nrate: 50\ngain: 98066.5\nlimit: {limit}\nazimuth: 90\n"
  for second in 0..=40 {
    for (name, size, frequency, offset) in [
      ("X", 100.0, 1.0, 500), ("Y", 40.0, 2.0, -300), ("Z", 20.0, 0.5, 1000),
    ] {
      if lost.has("{name} {second}") { continue }
      counts = List.filled_by(
        if second == 40 { 1 } else { 50 },
        i => "{burst(size, frequency, offset, second * 50 + i)}",
      )
      text += "{name} {second} {counts.join(" ")}\n"
    }
  }

  text
}

pub fn paste_record(tab: BrowserTab, text: Str) {
  tab.click("Paste a record")
  tab.paste("The record's text", text)
  tab.click("Process")
}

pub fn open_with(text: Str) -> BrowserTab {
  tab = open_tab("/")
  paste_record(tab, text)
  tab
}

// Goes to a step, and changes one of its settings.
pub fn enter(tab: BrowserTab, step: Str, field: Str, text: Str) {
  tab.click(role(:tab, step))
  tab.type(field, text)
  tab.press("enter")
}

// After ten downloads in a row, the next has to wait its turn.
pub fn export(tab: BrowserTab, button: Str) -> List<Text> {
  earlier = tab.downloads().size
  tab.click(button)
  expect becomes_true(5s, () => tab.downloads().size > earlier)
  tab.downloads()[earlier].text().lines().map(line => Text(line))
}
