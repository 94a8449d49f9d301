// The whole picture, from back to front.
import browser
import ./carving { Carving }
import ./layout { Stage }
import ./letters { draw_carving }
import ./paint { Pen }

pub fn draw_scene(pen: Pen, stage: Stage, carving: Carving, time: F64) {
  pen.fill_style = "#173f78"
  pen.fill_rect(0, 0, stage.width, stage.height)
  draw_carving(pen, carving, time)
}
