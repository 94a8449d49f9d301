// The whole picture, from back to front.
import browser
import ./building { draw_building }
import ./carving { Carving }
import ./land { draw_flowers, draw_land }
import ./layout { Stage }
import ./letters { draw_carving }
import ./outlook { Outlook }
import ./paint { Pen }
import ./sky { draw_sky, draw_snowfall, draw_sunbeam }
import ./visitors { draw_guests, draw_snowman }

pub fn draw_scene(
  pen: Pen,
  stage: Stage,
  outlook: Outlook,
  carving: Carving,
  name: Str,
  time: F64,
) {
  draw_sky(pen, stage, outlook, time)
  draw_land(pen, stage, outlook)
  draw_building(pen, stage, outlook, name, time)
  draw_sunbeam(pen, stage, outlook, carving)
  draw_carving(pen, carving, time)
  draw_flowers(pen, stage, outlook, time)
  draw_guests(pen, stage, outlook, time)
  draw_snowman(pen, stage, outlook)
  draw_snowfall(pen, stage, outlook, time)
}
