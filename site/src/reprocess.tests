// What's kept when the text of your own record is processed again.
import test_tabs { BrowserTab, css }
import ./helpers { both_exports, enter, open_with, strike, trim, with_counts }

with test_tabs

fn edit_last_record(tab: BrowserTab, before: Str, after: Str) {
  tab.click("Paste a record")
  tab.click("Edit your last record")
  if before != after {
    text = tab.value("The record's text")
    expect text.contains(before)
    tab.click("Clear")
    tab.paste("The record's text", text.replace(before, after))
  }

  tab.click("Process")
  expect tab.count(css("dialog")) == 0
}

fn edited_record() -> BrowserTab {
  tab = open_with(with_counts("X", 100.0, [250_000]))
  tab.click("Strike out the spike on X at 100 s")
  trim(tab, "2", "125")
  enter(tab, "Rotate", "X points, in degrees from north", "30")
  tab
}

// The north and east accelerations, the azimuth, and the trim and strikes.
fn summary(tab: BrowserTab) -> Text {
  edits = tab.texts(css(".record p"))[0].split_text(" · ").list()[2..].map(part => Text(part))
  (tab.texts(css(".peak strong"))[..2] + tab.texts(css(".step small"))[3..4] + edits).join(", ")
}

test "correcting the limit or the azimuth keeps your trim and strikes" {
  set_time_limit(240s)
  tab = edited_record()
  expect summary(tab) == "68.6, 85.9, by 30°, kept from 2 to 125 s, 1 strike"
  before = both_exports(tab)
  edit_last_record(tab, "", "")
  expect both_exports(tab) == before
  tab.click("Oaxaca coast")
  edit_last_record(tab, "limit: -524288 524287", "limit: 1000000")
  expect summary(tab) == "68.6, 85.9, by 30°, kept from 2 to 125 s, 1 strike"
  expect both_exports(tab)[1].has("# limit: -1000000 1000000")
  edit_last_record(tab, "azimuth: 0", "azimuth: 90")
  expect summary(tab) == "95.9, 70.9, by 90°, kept from 2 to 125 s, 1 strike"
}

test "another rate or another count starts afresh" {
  set_time_limit(180s)
  (before, after) = each(("rate: 50", "rate: 100"), (" 250000 ", " 250001 "))
  tab = edited_record()
  edit_last_record(tab, before, after)
  expect summary(tab).ends_with(", by 0°") and not tab.is_visible("Reset all settings")
}

fn says_when_edits_are_kept(tab: BrowserTab) -> Bool {
  tab.click("Paste a record")
  says = tab.has_text(css("dialog"), "kept only if the rate and counts stay the same")
  tab.click("Edit your last record")
  expect tab.has_text(css("dialog"), "kept only if the rate and counts stay the same") == says
  tab.click("Clear")
  tab.click("Cancel")
  says
}

test "the dialog says when they're kept just while your own record has a trim or a strike" {
  set_time_limit(180s)
  is_trim = each(true, false)
  tab = open_with(with_counts("X", 100.0, [250_000]))
  enter(tab, "Rotate", "X points, in degrees from north", "30")
  expect not says_when_edits_are_kept(tab)
  tab.click("Oaxaca coast")
  if is_trim { trim(tab, "2", "50") } else { strike(tab, "Z", "2", "3") }
  expect not says_when_edits_are_kept(tab)
  tab.click("Your record")
  if is_trim { trim(tab, "2", "50") } else { strike(tab, "Z", "2", "3") }
  expect says_when_edits_are_kept(tab)
  tab.click("Oaxaca coast")
  expect says_when_edits_are_kept(tab)
}
