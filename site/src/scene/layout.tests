import ../sentence { Sentence, from_source }
import ../weather { Forecast }

// This allows for rounding where two areas touch.
const hair = 0.001

fn overlap(a: Area, b: Area) -> Bool {
  min(a.right(), b.right()) - max(a.x, b.x) > hair
    and min(a.bottom(), b.bottom()) - max(a.y, b.y) > hair
}

test "every piece is on the panel, in reading order, and none covers another" (sentence: Sentence) {
  panel = each(wide, narrow).panel
  spots = lay_out(sentence, panel)
  expect spots.size == sentence.sum(word => word.size + 1)
  for i, spot in spots {
    expect panel.x - hair <= spot.area.x and spot.area.right() <= panel.right() + hair
    expect panel.y - hair <= spot.area.y and spot.area.bottom() <= panel.bottom() + hair
    expect not spots[..i].any(earlier => overlap(earlier.area, spot.area))
  }

  corners = spots.filter(spot => spot.melt is :letter(_, _)).map(spot => (spot.area.y, spot.area.x))
  for i in 1..corners.size {
    ((last_y, last_x), (y, x)) = (corners[i - 1], corners[i])
    expect last_y < y or last_y == y and last_x < x
  }
}

test "a piece keeps its first name as its neighbors melt" {
  opening = Season.open(from_source("O SHE PLAYS"), Forecast("-"))
  season = opening.after([:letter(0, 0), :letter(0, 0), :letter(1, 1)])
  expect origins(season) == [
    :letter(1, 1), :letter(1, 2), :word(1), :letter(2, 0), :letter(2, 2), :letter(2, 3),
    :letter(2, 4), :word(2),
  ]
}
