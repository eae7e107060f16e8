// The description that's being worked on, and what follows from it.
import ./examples
import ./prose/corrections
import ./review { Review }
import ./tolerance { Tolerance }

pub var text: Text = examples.gull_point
pub var tolerance = Tolerance.tenth_foot

pub live review = Review(@text, @tolerance.micrometers)
pub live corrections = corrections.find(@text, @tolerance.micrometers)

pub fn write(words: Str) { @text = words }

pub fn set_tolerance(choice: Tolerance) { @tolerance = choice }
