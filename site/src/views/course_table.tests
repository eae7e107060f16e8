import csv
import test_tabs { css }
import ../helpers { lot, open_with }

with test_tabs

// The sine of 30 degrees is a half, and its cosine is 0.866025.
const two_courses = "N 30 E 1,000 feet; thence S 60°00'00.25\" W 2 chains"

test "the table works out each course" {
  tab = open_with(two_courses)
  expect tab.texts(css("tbody td")).chunks(7).map(row => row.join(" | ")) == [
    `1 | N 30°00'00" E | 1000.00 | 866.03 | 500.00 | 866.03 | 500.00`,
    `2 | S 60°00'00.25" W | 132.00 | -66.00 | -114.32 | 800.03 | 385.68`,
  ]
}

test "the table is downloaded with its units" {
  tab = open_with(two_courses)
  tab.click("Download CSV")
  [file] = tab.downloads() else panic("there should be one download")
  text = file.text()
  cells = csv.rows(text.strip_prefix("\u{feff}") else panic("Excel needs the mark"), ',')
  expect cells.map(row => row.join(",")) == [
    "Course,Bearing,Distance (ft),Latitude (ft),Departure (ft),Northing (ft),Easting (ft)",
    `1,N 30°00'00" E,1000.00,866.03,500.00,866.03,500.00`,
    `2,S 60°00'00.25" W,132.00,-66.00,-114.32,800.03,385.68`,
  ]
}

test "a table that stops at a refused course says so, and can't be downloaded" {
  tab = open_with(lot.replace("South 30", "South 99 West 30"))
  expect tab.texts(css(".courses strong")) == ["The table stops at course 3, which can't be read."]
  expect tab.is_disabled("Download CSV")
}

test "a course's number goes to its words" {
  tab = open_with(lot)
  tab.click("Go to course 3")
  expect tab.texts(css("mark.current")) == ["South 30 feet"]
}
