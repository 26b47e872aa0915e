// Helpers for the tests of cubes.

import bitset { BitSet }
import ./cubes { Cube, Point }

// Reads a cube such as "01 2", which has choice 0 or 1 in its first field and 2 in its second.
pub fn cube(text: Str) -> Cube {
  Cube(text.words().map(word => BitSet.of(word.bytes.map(digit => Size(Int(digit - '0'))))))
}

pub fn spell(shape: Cube) -> Text {
  words =
    List.filled_by(shape.field_count(), at => shape.choices(at).list().map(n => "{n}").join(""))
  words.join(" ")
}

// A bit for each of three choices.
pub type Mask = Int where 0 <= it < 8

// A cube of three fields, which is small enough to try all of its points.
pub data Sketch { masks: [Mask; 3] }

pub fn Sketch.cube(self) -> Cube { Cube(@masks.map(mask => BitSet.of_words([u64(mask)]))) }

pub fn Sketch.has(self, point: Point) -> Bool {
  every field in 0..3 { ((@masks[field] >> point[field]) & 1) == 1 }
}

pub fn all_points() -> List<Point> { List.filled_by(27, n => [n / 9, n / 3 % 3, n % 3]) }
