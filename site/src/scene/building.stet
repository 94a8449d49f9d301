// The hotel, whose towers sink and whose icicles lengthen as it thaws.
import browser
import math { pi }
import ./layout { Area, Stage, panel_rim }
import ./outlook { Outlook }
import ./paint {
  Color, Pen, fade_down, fill_drop, fill_oval, fill_shape, fraction, mix, outline, scatter,
}

const snow = Color(0xf6fcff)
const pale_ice = Color(0xd3f0fc)
const blue_ice = Color(0x72b9e6)
const lamplight = Color(0xffcf6b)

pub fn draw_building(pen: Pen, stage: Stage, outlook: Outlook, name: Str, time: F64) {
  panel = stage.panel
  (middle, eaves) = (panel.center_x(), panel.y - 14.0)
  height = eaves * mix(0.9, 0.55, outlook.thaw)
  for side in [-1.0, 1.0] {
    draw_dome(pen, middle + side * panel.width * 0.31, eaves, eaves * 0.4, height * 0.3, outlook)
    draw_tower(pen, middle + side * eaves * 1.0, eaves, height, outlook, time)
  }

  draw_dome(pen, middle, eaves, eaves * 0.85, height * 0.78, outlook)
  draw_name(pen, name, middle, eaves, outlook)
  draw_wall(pen, stage, outlook)
  draw_panel(pen, panel, outlook)
  draw_icicles(pen, stage, outlook, time)
}

// Fills the path that has been traced with courses of ice blocks.
fn fill_with_blocks(pen: Pen, area: Area, outlook: Outlook) {
  pen.save()
  pen.fill_style =
    fade_down(pen, area.y, area.bottom(), outlook.lit(pale_ice), outlook.lit(blue_ice))
  pen.fill()
  pen.stroke_style = outlook.lit(snow)
  pen.line_width = 2.5
  pen.stroke()
  pen.clip()
  for row in 0..=(area.height / 17.0).to_int_clamped(0, 100) {
    for column in 0..=(area.width / 36.0).to_int_clamped(0, 100) + 1 {
      x = area.x + 36.0 * F64(column) - 18.0 * F64(row % 2)
      pen.fill_style = outlook.lit(snow, alpha: mix(0.1, 0.42, scatter(column, row)))
      pen.fill_rect(x, area.bottom() - 17.0 * F64(row + 1), 34.5, 15.5)
    }
  }

  pen.restore()
}

fn draw_dome(pen: Pen, x: F64, foot: F64, radius: F64, height: F64, outlook: Outlook) {
  pen.begin_path()
  pen.ellipse(x, foot, radius, height, 0, pi, 0)
  fill_with_blocks(
    pen,
    Area { x: x - radius, y: foot - height, width: 2.0 * radius, height },
    outlook,
  )
}

fn draw_tower(pen: Pen, x: F64, foot: F64, height: F64, outlook: Outlook, time: F64) {
  (half, shoulder, tip) = (foot * 0.13, foot - height * 0.5, foot - height * 0.92)
  pen.begin_path()
  pen.rect(x - half, shoulder, 2.0 * half, foot - shoulder)
  fill_with_blocks(
    pen,
    Area { x: x - half, y: shoulder, width: 2.0 * half, height: foot - shoulder },
    outlook,
  )
  draw_arch(pen, x, foot - height * 0.18, half * 0.36, height * 0.22, outlook)

  tip_x = x + half * outlook.thaw * outlook.thaw
  pen.fill_style = outlook.lit(Color(0xa9def7))
  fill_shape(pen, [(x - half * 1.3, shoulder), (tip_x, tip), (x + half * 1.3, shoulder)])
  pen.fill_style = outlook.lit(Color(0x5aa4dc))
  fill_shape(pen, [(x + half * 0.2, shoulder), (tip_x, tip), (x + half * 1.3, shoulder)])
  pen.fill_style = outlook.lit(Color(0xe8574f))
  flutter = half * 0.1 * (time * 4.0 + x).sin()
  fill_shape(pen, [
    (tip_x, tip + 1.0),
    (tip_x, tip - half * 0.6),
    (tip_x + half * 1.2, tip - half * 0.3 + flutter),
  ])
}

fn draw_name(pen: Pen, name: Str, middle: F64, eaves: F64, outlook: Outlook) {
  pen.font = "italic bold {(eaves * 0.125).round()}px Palatino, Georgia, serif"
  pen.text_align = :center
  pen.fill_style = Color(0x1b4680).toward(pale_ice, outlook.night).css()
  pen.fill_text(name, middle, eaves * 0.9 - 4.0, eaves * 1.4)
}

fn draw_wall(pen: Pen, stage: Stage, outlook: Outlook) {
  top = stage.panel.bottom()
  wall = Area { ..stage.panel, y: top, height: stage.ground - top }
  pen.fill_style = outlook.lit(Color(0x7cc8ef), alpha: 0.85)
  fill_oval(
    pen,
    wall.center_x(),
    stage.ground,
    wall.width * mix(0.46, 0.55, outlook.thaw),
    17.0 * outlook.thaw,
  )

  pen.begin_path()
  pen.rect(wall.x, wall.y, wall.width, wall.height)
  fill_with_blocks(pen, wall, outlook)
  draw_door(pen, wall, outlook)

  spacing = wall.height * 0.72
  for i in 1..=(wall.width / 2.0 / spacing - 0.6).to_int_clamped(1, 10) {
    for side in [-1.0, 1.0] {
      x = wall.center_x() + side * spacing * (F64(i) + 0.15)
      draw_arch(
        pen,
        x,
        stage.ground - wall.height * 0.24,
        wall.height * 0.11,
        wall.height * 0.38,
        outlook,
      )
    }
  }
}

// A window or a door, whose lamp goes out when the hotel closes.
fn draw_arch(pen: Pen, x: F64, foot: F64, half: F64, height: F64, outlook: Outlook) {
  dark = Color(0x0c1f3f)
  (high, low) =
    (Color(0xfff2c2).toward(dark, outlook.night), Color(0xffac45).toward(dark, outlook.night))
  pen.begin_path()
  pen.move_to(x - half, foot)
  pen.arc(x, foot - height + half, half, pi, 0)
  pen.line_to(x + half, foot)
  pen.close_path()
  pen.stroke_style = lamplight.css(alpha: 0.22 * (1.0 - outlook.night))
  pen.line_width = 12
  pen.stroke()
  pen.fill_style = fade_down(pen, foot - height, foot, high.css(), low.css())
  pen.fill()
  outline(pen, [(x, foot), (x, foot - height)])
  outline(pen, [(x - half, foot - height + half), (x + half, foot - height + half)])
  pen.stroke_style = outlook.lit(Color(0x3f7fba))
  pen.line_width = 1.0 + half * 0.06
  pen.stroke()
}

fn draw_door(pen: Pen, wall: Area, outlook: Outlook) {
  (x, foot, half) = (wall.center_x(), wall.bottom(), wall.height * 0.3)
  pen.fill_style = outlook.lit(Color(0xc9433f))
  fill_shape(pen, [
    (x - half * 0.8, foot),
    (x + half * 0.8, foot),
    (x + half * 2.2, foot + 120.0),
    (x - half * 2.2, foot + 120.0),
  ])
  draw_arch(pen, x, foot, half, wall.height * 0.76, outlook)

  pen.fill_style = if outlook.night > 0.5 { "#b8332f" } else { "#1b4680" }
  pen.begin_path()
  pen.round_rect(x - half * 0.8, foot - half * 1.35, half * 1.6, half * 0.52, 3)
  pen.fill()
  pen.font = "bold {(half * 0.34).round()}px system-ui, sans-serif"
  pen.fill_style = "white"
  pen.fill_text(
    if outlook.night > 0.5 { "CLOSED" } else { "OPEN" },
    x,
    foot - half * 0.97,
    half * 1.4,
  )
}

fn draw_panel(pen: Pen, panel: Area, outlook: Outlook) {
  pen.save()
  pen.begin_path()
  pen.round_rect(
    panel.x - panel_rim,
    panel.y - 11.0,
    panel.width + 2.0 * panel_rim,
    panel.height + 19.0,
    12,
  )
  pen.fill_style = fade_down(
    pen,
    panel.y,
    panel.bottom(),
    outlook.lit(Color(0x123567)),
    outlook.lit(Color(0x1c5694)),
  )
  pen.fill()
  pen.stroke_style = outlook.lit(pale_ice)
  pen.line_width = 7
  pen.stroke()
  pen.clip()
  pen.fill_style = snow.css(alpha: 0.035)
  for i in 0..9 {
    (x, width) = (panel.x + panel.width * F64(i) / 8.0, mix(12.0, 70.0, scatter(i, 30)))
    (top, foot) = (panel.y - panel_rim, panel.bottom() + panel_rim)
    fill_shape(pen, [(x, top), (x + width, top), (x + width - 80.0, foot), (x - 80.0, foot)])
  }

  pen.restore()
}

fn draw_icicles(pen: Pen, stage: Stage, outlook: Outlook, time: F64) {
  (panel, count) = (stage.panel, stage.how_many(15.0))
  top = panel.bottom() + 11.0
  for i in 0..=count {
    x = mix(panel.x, panel.right(), F64(i) / F64(count))
    tip = top + mix(3.0, 15.0, scatter(i, 31)) * (1.0 + 0.7 * outlook.thaw)
    pen.fill_style = outlook.lit(snow)
    fill_oval(pen, x, panel.y - 14.0, 15.0, mix(4.0, 8.0, scatter(i, 32)) * (1.0 - outlook.thaw))
    pen.fill_style = outlook.lit(Color(0x5aa9de), alpha: 0.75)
    fill_shape(pen, [(x - 3.5, top), (x + 3.5, top), (x, tip)])

    if scatter(i, 33) < outlook.thaw * 0.4 {
      fall = fraction(time * 0.5 + scatter(i, 34))
      fill_drop(pen, x, mix(tip, stage.ground, fall * fall * fall), 1.8)
    }
  }
}
