// The description that's being worked on, and what follows from it.
import ./examples
import ./prose/corrections
import ./review { Review }

const tolerance = 30_480

pub var text: Text = examples.gull_point

pub live review = Review(@text, tolerance)
pub live corrections = corrections.find(@text, tolerance)

pub fn write(words: Str) { @text = words }
