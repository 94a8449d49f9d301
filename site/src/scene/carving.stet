// The sentence as moving ice. Nothing tells it that a letter has melted. Each piece just eases
// toward what the season says now, so the picture can't fall out of step, however fast someone
// plays.
import ../season { Season }
import ../sentence { Letter, Melt }
import ../weather { Weather }
import ./layout { Area, lay_out, origins }
import ./paint { ease, one_if, scatter }

const seconds_to_melt = 0.8
const seconds_to_freeze = 0.45
const gravity = 700.0

// A piece as it should be today. A ledge has no letter.
pub data Goal { melt: Melt, label: Text, area: Area, letter: Letter?, is_shaded: Bool }

// Both maps here name a piece by the melt that would have taken it on opening day.
pub type Goals = Map<Melt, Goal>

pub fn goals_for(season: Season, panel: Area) -> Goals {
  sentence = season.sentence()
  names = origins(season)

  // The sun has set on a hotel that's closed.
  weather: Weather = if season.is_over() { :cloud } else { season.weather() }
  var goals = Goals()
  for i, spot in lay_out(sentence, panel) {
    letter: Letter? = if spot.melt is :letter(word, at) { sentence[word][at] } else { none }
    is_shaded = not weather.reaches(spot.melt.word_index(), sentence.size)
    goals[names[i]] = Goal {
      melt: spot.melt,
      label: spot.melt.describe(sentence),
      area: spot.area,
      letter,
      is_shaded,
    }
  }

  goals
}

// What's picked out: the melts that are pointed to or hinted at, and the word that was refused.
pub data Marks { pointed: Melt? = none, hinted: Melt? = none, blamed: Size? = none }

fn Marks.picks(self, melt: Melt) -> Bool { @pointed == melt or @hinted == melt }

// A piece is in the shade at once, though it darkens slowly. The last four go from 0 to 1.
pub data Piece {
  letter: Letter?,
  area: Area,
  is_shaded: Bool = false,
  solidity: F64 = 0.0,
  shade: F64 = 0.0,
  glow: F64 = 0.0,
  blame: F64 = 0.0,
}

pub data Drop { x: F64, y: F64, speed: F64 = 0.0 }

pub data Carving { pieces: Map<Melt, Piece> = Map(), drops: List<Drop> = [], drops_made: Int = 0 }

pub fn Carving.advance(edit self, goals: Goals, marks: Marks, seconds: F64, ground: F64) {
  // The neighbors wait for a melting letter to slump before they close the gap.
  has_room = @pieces.all((name, piece) => goals.has(name) or piece.solidity < 0.45)
  for name, goal in goals {
    edit piece = @pieces.get_or_insert(name, Piece { letter: goal.letter, area: goal.area })
    piece.approach(goal, marks, seconds)
    if has_room { piece.slide_to(goal.area, 7.0 * seconds) }
  }

  @melt_all_but(goals, seconds)
  for edit drop in @drops {
    drop.speed += gravity * seconds
    drop.y += drop.speed * seconds
  }

  @drops.retain(drop => drop.y < ground)
}

fn Piece.approach(edit self, goal: Goal, marks: Marks, seconds: F64) {
  // At another hotel, the same name belongs to another letter.
  if @letter != goal.letter { self = Piece { letter: goal.letter, area: goal.area } }

  word = goal.melt.word_index()
  is_picked = marks.picks(goal.melt) or marks.picks(:word(word))
  @solidity = min(@solidity + seconds / seconds_to_freeze, 1.0)
  @is_shaded = goal.is_shaded
  @shade = ease(@shade, one_if(goal.is_shaded), 5.0 * seconds)
  @glow = ease(@glow, one_if(is_picked and not goal.is_shaded), 16.0 * seconds)
  @blame = ease(@blame, one_if(marks.blamed == word), 7.0 * seconds)
}

fn Piece.slide_to(edit self, goal: Area, amount: F64) {
  @area = Area {
    x: ease(@area.x, goal.x, amount),
    y: ease(@area.y, goal.y, amount),
    width: ease(@area.width, goal.width, amount),
    height: ease(@area.height, goal.height, amount),
  }
}

fn Carving.melt_all_but(edit self, goals: Goals, seconds: F64) {
  for name, edit piece in @pieces {
    if goals.has(name) { continue }
    before = piece.solidity
    piece.solidity -= seconds / seconds_to_melt

    // Each eighth of a piece falls as one drop.
    if (before * 8.0).floor() != (piece.solidity * 8.0).floor() {
      @drops_made += 1
      x = piece.area.x + piece.area.width * scatter(@drops_made, 1)
      @drops.push(Drop { x, y: piece.area.bottom() })
    }
  }

  @pieces.retain((_, piece) => piece.solidity > 0.0)
}
