// The carver's alphabet. Having our own means that letters can be measured without a browser, and
// can be bent as they melt.
import ../sentence { Letter }

pub const glyph_height = 8.0

pub data Glyph { strokes: List<List<(F64, F64)>>, width: F64 }

// A point is two digits, across and then down. A comma starts another stroke.
const outlines: List<Str> = [
  "08 02 10 30 42 48, 05 45", "08 00 30 41 43 34 45 47 38 08, 04 34", "41 30 10 01 07 18 38 47",
  "08 00 30 42 46 38 08", "30 00 08 38, 04 24", "30 00 08, 04 24", "41 30 10 01 07 18 38 47 45 25",
  "00 08, 40 48, 04 44", "00 20, 10 18, 08 28", "30 37 28 18 07", "00 08, 40 14 48, 04 14",
  "00 08 38", "08 00 35 60 68", "08 00 48 40", "10 30 41 47 38 18 07 01 10", "08 00 30 41 44 35 05",
  "10 30 41 46 28 18 07 01 10, 25 48", "08 00 30 41 43 34 04, 24 48",
  "41 30 10 01 03 45 47 38 18 07", "00 40, 20 28", "00 07 18 38 47 40", "00 28 40",
  "00 18 33 58 60", "00 48, 40 08", "00 24 40, 24 28", "00 40 08 48",
]

const glyphs: List<Glyph> = outlines.map(read_glyph)

fn read_glyph(outline: Str) -> Glyph {
  strokes = outline.split(',').list().map(stroke => stroke.words().list().map(read_point))
  across = strokes.flat_map(stroke => stroke.map(point => point.0))
  Glyph { strokes, width: across.max() else panic("a glyph has points") }
}

fn read_point(digits: Str) -> (F64, F64) { (F64(digits[0] - '0'), F64(digits[1] - '0')) }

pub fn glyph(letter: Letter) -> read Glyph { glyphs[letter - 'A'] }

expect glyphs.size == 26
expect glyph('L') == Glyph { strokes: [[(0.0, 0.0), (0.0, 8.0), (3.0, 8.0)]], width: 3.0 }
