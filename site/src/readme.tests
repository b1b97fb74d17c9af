// README.md's example runs as it's shown there.
import test_tabs { css }
import ./helpers { both_exports, cautions, open_with, sensitive, steady, verdicts }
import ./motion/motion { Quantity }

with test_tabs

const readme: Str = embed "../../README.md"

test "README.md's record gives the peaks and the exported lines that follow it" {
  set_time_limit(120s)
  [_, record, _, exported, _] = readme.split_text("```\n").list() else panic("it has two blocks")
  tab = open_with(record)
  expect cautions(tab) == [] and verdicts(tab) == List.filled(8, Text(steady)) + [Text(sensitive)]
  expect tab.texts(css(".sideways .verdict")) == [steady, steady, steady]
  for quantity in Quantity.all {
    peaks = tab.texts(css("article[id$={quantity.name}] strong")).join(" | ")
    expect readme.contains("| {quantity.label}, {quantity.unit} | {peaks} |")
  }

  expect readme.contains("from {tab.texts(css("#peak-up-displacement .range"))[0]} cm")
  expect both_exports(tab).all(file => exported.lines().all(line => file.has(line)))
}
