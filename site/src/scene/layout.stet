// Where each piece of ice stands. The canvas and the buttons that lie over it both go by this.
import ../season { Season }
import ../sentence { Letter, Melt, Word }
import ./alphabet { glyph }

pub data Area { x: F64, y: F64, width: F64, height: F64 }

pub fn Area.right(self) -> F64 { @x + @width }
pub fn Area.bottom(self) -> F64 { @y + @height }
pub fn Area.center_x(self) -> F64 { @x + @width / 2.0 }

// This forgives the rounding in two edges that were meant to meet.
pub fn Area.holds(self, other: Area) -> Bool {
  @x <= other.x
    and @y <= other.y
    and other.right() - @right() < 0.01
    and other.bottom() - @bottom() < 0.01
}

// The picture, in its own units, and the panel over the door where the sentence goes.
pub data Stage { width: F64, height: F64, ground: F64, panel: Area }

// How many things go across the stage, if there's one for each `spacing` of its width.
pub fn Stage.how_many(self, spacing: F64) -> Int { (@width / spacing).to_int_clamped(1, 1000) }

// How far the panel's frame stands out at its sides. A shadow has to reach that far too.
pub const panel_rim = 12.0

pub const wide = Stage {
  width: 1200.0,
  height: 530.0,
  ground: 462.0,
  panel: Area { x: 70.0, y: 205.0, width: 1060.0, height: 128.0 },
}

pub const narrow = Stage {
  width: 400.0,
  height: 520.0,
  ground: 486.0,
  panel: Area { x: 22.0, y: 112.0, width: 356.0, height: 284.0 },
}

// These are in the alphabet's units, which are scaled until the sentence fits.
pub const letter_gap = 2.3
const word_gap = 4.0
const letter_height = 13.0
const largest_scale = 7.0

const ledge_height = 26.0

// A letter, or the ledge under a word, named by the melt that takes it.
pub data Spot { melt: Melt, area: Area }

// Returns each word's letters and then its ledge, in the order that they're read.
pub fn lay_out(sentence: [Word], panel: Area) -> List<Spot> {
  scale = scale_to_fit(sentence, panel)
  rows = wrap(sentence, panel.width / scale)
  var spots = List<Spot>()
  var y = panel.y + (panel.height - F64(rows.size) * row_height(scale)) / 2.0
  for row in rows {
    var x = panel.center_x() - row.width * scale / 2.0
    for index in row.words {
      spots.extend(word_spots(sentence[index], index, x, y, scale))
      x += (word_width(sentence[index]) + word_gap) * scale
    }

    y += row_height(scale)
  }

  spots
}

fn word_spots(word: Word, index: Size, left: F64, y: F64, scale: F64) -> List<Spot> {
  height = letter_height * scale
  var spots = List<Spot>(), x = left
  for at, letter in word {
    width = letter_width(letter) * scale
    spots.push(Spot { melt: :letter(index, at), area: Area { x, y, width, height } })
    x += width
  }

  ledge = Area { x: left, y: y + height, width: x - left, height: ledge_height }
  spots.push(Spot { melt: :word(index), area: ledge })
  spots
}

data Row { words: List<Size>, width: F64 }

fn wrap(sentence: [Word], room: F64) -> List<Row> {
  var rows = List<Row>()
  for index, word in sentence {
    width = word_width(word)
    if edit rows.last() is some(row) and row.width + word_gap + width <= room {
      row.words.push(index)
      row.width += word_gap + width
    } else {
      rows.push(Row { words: [index], width })
    }
  }

  rows
}

fn scale_to_fit(sentence: [Word], panel: Area) -> F64 {
  var scale = largest_scale
  loop {
    rows = wrap(sentence, panel.width / scale)
    is_short_enough = F64(rows.size) * row_height(scale) <= panel.height
    if is_short_enough and rows.all(row => row.width * scale <= panel.width) { return scale }
    scale *= 0.98
  }
}

fn row_height(scale: F64) -> F64 { letter_height * scale + ledge_height }

fn letter_width(letter: Letter) -> F64 { glyph(letter).width + letter_gap }

fn word_width(word: Word) -> F64 { word.sum(letter => letter_width(letter)) }

// Names today's pieces as they were named on opening day, in the order of `lay_out`. That's how the
// picture knows which letter slides where.
pub fn origins(season: Season) -> List<Melt> {
  var words = List<List<Melt>>()
  for index, word in season.lines[0] {
    words.push(List.filled_by(word.size, at => Melt.letter(index, at)) + [Melt.word(index)])
  }

  for day, melt in season.melts {
    match melt {
      :letter(word, at) if season.lines[day][word].size > 1 => _ = words[word].remove(at)
      else => _ = words.remove(melt.word_index())
    }
  }

  words.flat_map(pieces => pieces)
}
