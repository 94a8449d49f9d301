// The whole picture, from back to front.
import browser
import ./carving { Carving }
import ./land { draw_flowers, draw_land }
import ./layout { Stage }
import ./letters { draw_carving }
import ./outlook { Outlook }
import ./paint { Pen }
import ./sky { draw_sky, draw_weather }

pub fn draw_scene(pen: Pen, stage: Stage, outlook: Outlook, carving: Carving, time: F64) {
  draw_sky(pen, stage, outlook, time)
  draw_land(pen, stage, outlook)
  pen.fill_style = "#173f78"
  pen.fill_rect(stage.panel.x, stage.panel.y, stage.panel.width, stage.panel.height)
  draw_carving(pen, carving, time)
  draw_flowers(pen, stage, outlook, time)
  draw_weather(pen, stage, outlook, time)
}
