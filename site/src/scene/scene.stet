// The whole picture, from back to front.
import browser
import ./building { draw_building }
import ./carving { Carving }
import ./land { draw_flowers, draw_land }
import ./layout { Stage }
import ./letters { draw_carving }
import ./outlook { Outlook }
import ./paint { Pen, mix }
import ./sky { draw_sky, draw_snowfall, draw_sunbeam }
import ./visitors { draw_guests, draw_snowman }

pub fn draw_scene(
  pen: Pen,
  stage: Stage,
  outlook: Outlook,
  carving: Carving,
  name: Str,
  time: F64,
) {
  draw_sky(pen, stage, outlook, time)
  draw_land(pen, stage, outlook)
  draw_flowers(pen, stage, outlook, time)
  pen.save()
  step_back(pen, stage, outlook.night)
  draw_building(pen, stage, outlook, name, time)
  draw_sunbeam(pen, stage, outlook, carving)
  draw_carving(pen, carving, time)
  pen.restore()
  draw_guests(pen, stage, outlook, time)
  draw_snowman(pen, stage, outlook)
  draw_snowfall(pen, stage, outlook, time)
}

// On closing night the hotel moves into the distance, to leave room for the poem beside it.
fn step_back(pen: Pen, stage: Stage, night: F64) {
  if stage != layout.wide { return }
  size = mix(1.0, 0.6, night)
  pen.translate(0, stage.ground * (1.0 - size))
  pen.scale(size, size)
}
