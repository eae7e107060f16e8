import test_tabs { BrowserTab, becomes_true, css, open_tab, wait }
import ./helpers { area, marked, open_with, write }

with test_tabs

// A shore of 99 steps, each 10 feet square, and then two straight sides and a short one.
fn shore(slanted: Str) -> Text {
  steps = "thence North 10 feet; thence East 10 feet; ".repeat(99)
  "{steps}thence {slanted}; thence South 980 feet; thence West 1000 feet to the point of beginning."
}

test "a slip among 201 courses is found once the typing pauses" {
  set_time_limit(120s)
  tab = open_with(shore("S 54 E 14.1421 feet"))
  expect tab.is_visible("Looking for slips…")
  expect becomes_true(30s, () => not tab.is_visible("Looking for slips…"))
  expect marked(tab, "likeliest") == ["S 54 E 14.1421 feet"]

  // The answer for the old words would put back what's deleted here.
  tab.press("backspace")
  expect tab.count(css(".offer")) == 0
  expect becomes_true(30s, () => tab.count(css(".offer")) > 0)
  tab.click("Apply to course 199")
  expect tab.value("Description") == shore("S 45 E 14.1421 feet").trim_suffix(".")

  // The steps cover 4,950 squares of 100 feet, and the strip beside them is 9,850 square feet.
  expect area(tab)[0] == "504,850 sq ft"
}

// This has 27 courses, which is just enough to be searched in the worker.
fn short_shore(west: Str) -> Text {
  steps = "thence North 10 feet; thence East 10 feet; ".repeat(12)
  "{steps}thence East 5 feet; thence South 120 feet; thence West {west} feet to the point of beginning."
}

fn new_words(tab: BrowserTab) -> List<Text> { tab.texts(css(".corrections ins")) }

fn finish_search(tab: BrowserTab) {
  expect becomes_true(30s, () => not tab.is_visible("Looking for slips…"))
}

// No slip gives the true 125 feet, but 125.3 is near enough for half a foot.
test "corrections that were found for one tolerance are never shown for another" {
  set_time_limit(120s)
  tab = open_with(short_shore("152.3"))
  tab.type("Tolerance", "0.5 ft")
  finish_search(tab)
  expect new_words(tab) == ["125.3"]

  tab.type("Tolerance", "0.1 ft")
  expect tab.is_visible("Looking for slips…") and new_words(tab).is_empty()
  always(() => new_words(tab).is_empty(), () => finish_search(tab))
}

test "an edit from another tab takes away the corrections, whenever it comes in the search" {
  set_time_limit(120s)
  tab = open_with(short_shore("152"))
  other = open_tab("/")
  finish_search(tab)
  expect new_words(tab).has("125")

  write(other, short_shore("215"))
  wait(each(0ms, 199ms, 201ms))
  write(other, short_shore("1250"))
  finish_search(tab)
  expect tab.texts(css(".corrections li:first-child :is(del, ins)")) == ["1250", "125"]
  tab.click("Apply to course 27")
  expect [tab.value("Description"), other.value("Description")].all(it => it == short_shore("125"))
}
