import ../sentence { from_source, spell }
import ../weather { Forecast }

fn settle(edit carving: Carving, season: Season, frames: Int = 120) {
  goals = goals_for(season, layout.wide.panel)
  for _ in 0..frames { carving.advance(goals, Marks {}, 1.0 / 60.0, 500.0) }
}

// The letters from left to right, with those in the shade in lower case.
fn shown(carving: Carving) -> Text {
  var pieces = carving.pieces.values(), text = ""
  pieces.sort_with((a, b) => a.area.x < b.area.x)
  for piece in pieces {
    letter = spell([piece.letter else continue])
    text.add(if piece.shade > 0.5 { letter.lower_ascii() } else { letter })
  }

  text
}

test "the ice comes to match the season, even when a melt is interrupted" {
  opening = Season.open(from_source("SHE SPLAYS"), Forecast("RL-"))
  var carving = Carving {}
  settle(edit carving, opening)
  expect shown(carving) == "sheSPLAYS"

  settle(edit carving, opening.after([:letter(1, 0), :letter(0, 0)]), frames: 20)
  expect not carving.drops.is_empty()
  settle(edit carving, opening.after([:letter(1, 1)]))
  expect shown(carving) == "SHEslays" and carving.drops.is_empty()

  settle(edit carving, Season.open(from_source("SNOW MELTS"), Forecast("-")))
  expect shown(carving) == "SNOWMELTS"
}

test "nothing is in the shade on closing night" {
  var carving = Carving {}
  settle(edit carving, Season.open(from_source("HE PAYS"), Forecast("L")))
  expect shown(carving) == "HEPAYS"
}
