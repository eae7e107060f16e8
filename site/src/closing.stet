// Writes the course that would take an unfinished boundary back to its beginning.
import ./figures { System }
import ./prose/description { courses_of }
import ./review { Review }
import ./survey/course { bearing_to }
import ./survey/outline { Outline }
import ./survey/plane { Point, origin }

pub data Closing { phrase: Text, text: Text }

// Its figures are rounded, so it's read back, and is only offered if it does close the boundary.
pub fn propose(text: Str, reviewed: Review, tolerance: Int) -> Closing? {
  if reviewed.status is not :unfinished { return none }
  phrase = phrase_for(origin.minus(reviewed.outline.end()), reviewed.system)
  written = text.trim_end().trim_end_chars(ascii_set(".,;"))
  space = if written.has('\n') { "\n" } else { " " }
  longer = "{written};{space}thence {phrase} to the point of beginning."

  courses = courses_of(description.read(longer).calls)
  is_extended = courses.size == reviewed.outline.courses.size + 1
  if is_extended and Outline(courses).closes(tolerance) {
    Closing { phrase, text: longer }
  } else {
    none
  }
}

fn phrase_for(offset: Point, system: System) -> Text {
  "{bearing_to(offset).in_words()}, {system.number(offset.reach())} {system.name}"
}
