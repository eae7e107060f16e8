import test_tabs { css, open_tab }
import ./helpers { area, gap, lot, marked, open_with, write }

with test_tabs

test "the page opens on a description that misses its start" {
  tab = open_tab("/")
  expect gap(tab) == ["45.00 ft", "1 in 17"]
  expect area(tab) == ["Not given", "The outline is open"]
  expect tab.texts(css("#perimeter dd")) == ["799.96 ft", "6 courses"]
}

const readme: Str = embed "../../README.md"

test "the example in README.md has the gap, the correction and the area that it gives" {
  example = readme.split_text("```").list()[1].trim()
  tab = open_tab("/")
  tab.click("New")
  tab.paste("Description", example)
  expect tab.is_visible("The boundary doesn't close")
  expect gap(tab)[0] == "90.00 ft" and area(tab)[0] == "Not given"
  expect tab.texts(css(".corrections h3")) == ["Course 1: Two digits swapped"]
  expect tab.texts(css(".corrections :is(del, ins)")) == ["210", "120"]

  tab.click("Apply to course 1")
  expect tab.is_visible("The boundary closes") and area(tab)[0] == "10,200 sq ft"
}

test "the boundary is drawn as each course is typed" {
  tab = open_with("thence North 30 feet")
  expect tab.count(css(".side")) == 1 and gap(tab) == ["30.00 ft", "So far"]
  tab.type(css("textarea"), "thence North 30 feet; thence East 40 feet")
  expect tab.count(css(".side")) == 2 and gap(tab) == ["50.00 ft", "So far"]
  expect tab.count(css(".land")) == 0
  tab.type(css("textarea"), lot)
  expect area(tab) == ["1,200 sq ft", "0.028 acres"]
  expect gap(tab) == ["0.00 ft", "Better than 1 in 1,000,000"]
  expect tab.count(css(".land")) == 1
}

test "a description in meters is reported in meters" {
  tab = open_with(lot.replace("feet", "m").replace("West 40", "West 39.98"))
  expect area(tab) == ["1,200.0 sq m", "0.120 hectares"]
  expect gap(tab) == ["0.020 m", "1 in 6,999"]
}

test "an outline that crosses itself has no area" {
  tab = open_with("North 10 ft\nEast 20 ft\nNorth 10 ft\nWest 10 ft\nSouth 20 ft\nWest 10 ft")
  expect area(tab) == ["Not given", "The outline crosses itself"]
  expect tab.count(css(".land")) == 0
}

test "there's no area when the last course crosses the first, though it ends near the start" {
  tab = open_with(`thence North 1000 ft; thence East 2 ft; thence S 0°20'37" W 1000.02 ft`)
  tab.type("Tolerance", "5 ft")
  expect gap(tab)[0] == "4.00 ft"
  expect area(tab) == ["Not given", "The outline crosses itself"]
}

test "there's no area while a tie is refused" {
  tab = open_with("Commencing at an oak; thence N 95 E 2 feet to the point of beginning; {lot}")
  expect area(tab) == ["Not given", "A course can't be read"]
  expect tab.count(css(".side")) == 4 and tab.count(css(".ties")) == 0
}

test "there's no area while a course is refused, even if those before it close" {
  tab = open_with("{lot} thence North 95 degrees East, 5 feet")
  expect area(tab) == ["Not given", "A course can't be read"]
  expect gap(tab) == ["Unknown"]
}

test "the way to the true point of beginning isn't part of the boundary" {
  tab = open_with(
    "Beginning at the corner of Section 4; thence North 200 feet to the true point of beginning; thence North 30 feet; thence East 40 feet; thence South 30 feet; thence West 40 feet to the true point of beginning."
  )
  expect marked(tab, "tie") == ["North 200 feet"] and marked(tab, "sound").size == 4
  expect area(tab)[0] == "1,200 sq ft"
}

test "a closing remark isn't a course, unless it has a thence" {
  sound = "Beginning at a pin; thence North 30 feet; thence East 40 feet; thence South 30 feet; thence West 40 feet to the point of beginning."
  tab = open_with("{sound} Bearings are based on the line of Shore Road, North 42 degrees East.")
  expect area(tab)[0] == "1,200 sq ft"
  expect tab.texts(css("#perimeter dd")) == ["140.00 ft", "4 courses"]
  expect tab.count(css("mark")) == 4

  write(tab, "{sound} thence North 95 degrees East, 5 feet")
  expect tab.texts(css(".refusals li")) == ["Course 5. A bearing can't be more than 90 degrees."]
  expect area(tab)[0] == "Not given"
}

test "an empty description has no figures" {
  tab = open_with("")
  expect area(tab) == ["Not given", "No courses yet"]
  expect tab.count(css(".side")) == 0
}

test "the course with a slip is underlined, and the doubtful number picked out" {
  tab = open_tab("/")
  expect marked(tab, "likeliest") == [`South 51°40'30" East, 183.25 feet`]
  expect tab.texts(css(".doubted")) == ["183.25"]
  expect marked(tab, "sound").size == 5
}

test "a less likely course is underlined more lightly" {
  tab = open_with(lot.replace("West 40", "West 140"))
  expect marked(tab, "likeliest") == ["West 140 feet"]
  expect marked(tab, "suspect") == ["East 40 feet"]
}

test "an impossible bearing is marked, but one that's half typed is only grayed" {
  tab = open_with("thence North 95 degrees East, 5 feet; thence South 4")
  expect marked(tab, "refused") == ["North 95 degrees East, 5 feet"]
  expect marked(tab, "incomplete") == ["South 4"]
}

test "the page fits a phone, and keeps its words when the layout changes" {
  tab = open_with(lot)
  tab.resize(360, 740)
  expect not tab.overflows_horizontally(css("html"))
  expect tab.bounding_box(css(".plat")).y < tab.bounding_box("Description").y
  expect tab.value("Description") == lot
}

test "the field covers its underlines, and is just as wide" {
  tab = open_with("{lot} ".repeat(6))
  tab.resize(each(360, 1100), 800)
  (under, field) = (tab.bounding_box(css(".underlay")), tab.bounding_box("Description"))
  expect (under.x, under.y, under.width) == (field.x, field.y, field.width)
  expect under.height <= field.height
}

test "nothing that's pressed or typed at random breaks the page" {
  set_time_limit(120s)
  open_tab("/").run_random_steps(120)
}
