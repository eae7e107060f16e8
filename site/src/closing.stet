// Writes the course that would take an unfinished boundary back to its beginning.
import ./figures { System }
import ./prose/description { courses_of }
import ./review { Review }
import ./survey/course { bearing_to }
import ./survey/outline { Outline }
import ./survey/plane { Point, origin }

pub data Closing { phrase: Text, text: Text }

// Its figures are rounded, so it's read back, and is only offered if it does close the boundary.
pub fn propose(text: Str, reviewed: Review, tolerance: Int) -> Closing? {
  claim if result is some(offer) {
    after = description.read(offer.text, tolerance)
    courses = courses_of(after.calls)
    after.is_readable()
      and courses.size == reviewed.outline.courses.size + 1
      and reviewed.outline.courses.is_prefix_of(courses)
      and Outline(courses).closes(tolerance)
  }

  if reviewed.status is not :unfinished { return none }
  phrase = phrase_for(origin.minus(reviewed.outline.end()), reviewed.system)
  written = text.trim_end().trim_end_chars(ascii_set(".,;"))
  space = if written.has('\n') { "\n" } else { " " }
  longer = "{written};{space}thence {phrase} to the point of beginning."

  after = description.read(longer, tolerance)
  (earlier, courses) = (reviewed.outline.courses, courses_of(after.calls))
  is_extended = courses.size == earlier.size + 1 and courses[..earlier.size] == earlier
  if is_extended and after.is_readable() and Outline(courses).closes(tolerance) {
    Closing { phrase, text: longer }
  } else {
    none
  }
}

fn phrase_for(offset: Point, system: System) -> Text {
  "{bearing_to(offset).in_words()}, {system.number(offset.reach())} {system.name}"
}
