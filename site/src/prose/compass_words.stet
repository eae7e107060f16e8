// What a compass word is. A bearing takes the fewest, and a curve's concavity the most.
import ../survey/bearing { Compass }

// Only these four make a bearing, so "thence northerly 120 feet" has none.
pub table cardinal(word: Str) -> Compass? {
  "north" or "n" => :north
  "east" or "e"  => :east
  "south" or "s" => :south
  "west" or "w"  => :west
  else           => none
}

// Such as "W", "NW", "west", "westerly" or "southwesterly". These tell an offset from a length, and
// half of a bearing from a whole one. So "northnw" counts too, though it points no one way.
pub fn is_compass_word(word: Str) -> Bool {
  plain = word.trim_suffix("erly")
  last = plain.strip_prefix("north") else plain.trim_prefix("south")
  cardinal(plain) is not none or last is "east" | "west" | "ne" | "nw" | "se" | "sw"
}

// How many steps east and north the word after "concave" points. Only here are "southeastward" and
// "SEly" known, so "25 feet westward of the wall" is no offset.
pub fn concavity(word: Str) -> (Int, Int)? {
  match word.trim_suffix("ly").trim_suffix("ward").trim_suffix("er") {
    "north" | "n" => (0, 1)
    "northeast" | "ne" => (1, 1)
    "east" | "e" => (1, 0)
    "southeast" | "se" => (1, -1)
    "south" | "s" => (0, -1)
    "southwest" | "sw" => (-1, -1)
    "west" | "w" => (-1, 0)
    "northwest" | "nw" => (-1, 1)
    else => none
  }
}
