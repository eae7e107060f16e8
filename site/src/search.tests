import test_tabs { becomes_true, css }
import ./helpers { area, marked, open_with }

with test_tabs

// A shore of 99 steps, each 10 feet square, and then two straight sides and a short one.
fn shore(slanted: Str) -> Text {
  steps = "thence North 10 feet; thence East 10 feet; ".repeat(99)
  "{steps}thence {slanted}; thence South 980 feet; thence West 1000 feet to the point of beginning."
}

test "a slip among 201 courses is found once the typing pauses" {
  set_time_limit(120s)
  tab = open_with(shore("S 54 E 14.1421 feet"))
  expect tab.is_visible("Looking for slips…")
  expect becomes_true(30s, () => not tab.is_visible("Looking for slips…"))
  expect marked(tab, "likeliest") == ["S 54 E 14.1421 feet"]

  // The answer for the old words would put back what's deleted here.
  tab.press("backspace")
  expect tab.count(css(".offer")) == 0
  expect becomes_true(30s, () => tab.count(css(".offer")) > 0)
  tab.click("Apply to course 199")
  expect tab.value("Description") == shore("S 45 E 14.1421 feet").trim_suffix(".")

  // The steps cover 4,950 squares of 100 feet, and the strip beside them is 9,850 square feet.
  expect area(tab)[0] == "504,850 sq ft"
}
