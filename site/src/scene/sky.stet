// The sky, and all that falls from it.
import browser
import math { tau }
import ./carving { Carving }
import ./layout { Area, Stage, panel_rim }
import ./outlook { Outlook }
import ./paint { Color, Pen, fade_down, fill_oval, fill_shape, fraction, mix, scatter }

const white = Color(0xffffff)
const sunlight = Color(0xffeca8)

// The sun's place, as shares of the stage's width and of the sky above the panel.
const sun_inset = 0.13
const sun_height = 0.3

// A shadow spills this far into the gap after its last word, so that no ray grazes a letter.
const shadow_margin = 5.0

// Around a shadow, the rays come back to full strength over this many bands of this width.
const fringe_bands = 12
const band_width = 2.5

pub fn draw_sky(pen: Pen, stage: Stage, outlook: Outlook, time: F64) {
  high =
    Color(0x6f8fc4).toward(Color(0x3b94e0), outlook.sun()).toward(Color(0x050b24), outlook.night)
  low = Color(0xf0d9df)
    .toward(Color(0xd5f0fa), outlook.sun())
    .toward(Color(0x17466b), outlook.night)
  pen.fill_style = fade_down(pen, 0.0, stage.ground * 0.62, high.css(), low.css())
  pen.fill_rect(0, 0, stage.width, stage.height)
  if outlook.night > 0.01 {
    draw_stars(pen, stage, outlook.night, time)
    draw_aurora(pen, stage, outlook.night, time)
  }

  draw_sun(pen, stage.width * sun_inset, stage, outlook.left_sun, time)
  draw_sun(pen, stage.width * (1.0 - sun_inset), stage, outlook.right_sun, time)
  draw_clouds(pen, stage, (1.0 - 0.8 * outlook.sun()) * (1.0 - outlook.night), time)
}

fn draw_sun(pen: Pen, x: F64, stage: Stage, risen: F64, time: F64) {
  if risen < 0.01 { return }
  y = stage.panel.y * mix(1.1, sun_height, risen)
  radius = stage.panel.y * 0.15
  halo = pen.create_radial_gradient(x, y, radius, x, y, radius * 6.0)
  halo.add_color_stop(0, Color(0xfff3c4).css(alpha: 0.8 * risen))
  halo.add_color_stop(0.35, Color(0xfff3c4).css(alpha: 0.25 * risen))
  halo.add_color_stop(1, Color(0xfff3c4).css(alpha: 0.0))
  pen.fill_style = halo
  fill_oval(pen, x, y, radius * 6.0, radius * 6.0)

  pen.fill_style = Color(0xffc93c).css(alpha: risen)
  fill_shape(pen, List.filled_by(32, i => {
    (angle, reach) = (tau * F64(i) / 32.0 + time * 0.1, radius * mix(1.1, 1.5, F64(i % 2)))
    (x + reach * angle.cos(), y + reach * angle.sin())
  }))

  pen.fill_style = Color(0xffe995).css(alpha: risen)
  fill_oval(pen, x, y, radius, radius)
}

fn draw_clouds(pen: Pen, stage: Stage, cover: F64, time: F64) {
  for i in 0..stage.how_many(130.0) {
    size = stage.panel.y * mix(0.1, 0.19, scatter(i, 3)) * mix(0.5, 1.0, cover)
    x = fraction(F64(i) * 0.382 + time * mix(0.002, 0.005, scatter(i, 5))) * (stage.width + 240.0)
      - 120.0
    y = stage.panel.y * mix(0.17, 0.5, scatter(i, 6))
    pen.fill_style = white.css(alpha: 0.55 * cover)
    pen.begin_path()
    pen.round_rect(x - 2.4 * size, y, 4.8 * size, 0.8 * size, 0.4 * size)
    pen.move_to(x, y + 0.3 * size)
    pen.arc(x - 0.6 * size, y + 0.3 * size, size, tau / 2.0, tau)
    pen.arc(x + 0.8 * size, y + 0.3 * size, 0.7 * size, tau / 2.0, tau)
    pen.fill()
  }
}

fn draw_stars(pen: Pen, stage: Stage, night: F64, time: F64) {
  for i in 0..stage.how_many(10.0) {
    size = mix(0.5, 1.5, scatter(i, 7))
    pen.fill_style = white.css(alpha: night * (0.6 + 0.35 * (time * 1.5 + F64(i)).sin()))
    fill_oval(pen, scatter(i, 8) * stage.width, scatter(i, 9) * stage.ground * 0.7, size, size)
  }
}

fn draw_aurora(pen: Pen, stage: Stage, night: F64, time: F64) {
  curtain =
    fade_down(pen, -1.0, 0.1, Color(0x9a6bff).css(alpha: 0.0), Color(0x7dffc4).css(alpha: 0.0))
  curtain.add_color_stop(0.45, Color(0x4f9de0).css(alpha: 0.25))
  curtain.add_color_stop(0.86, Color(0x6bffb8).css(alpha: 0.6))
  pen.fill_style = curtain
  for i in 0..=stage.how_many(5.0) {
    x = F64(i) * 5.0
    pen.save()
    pen.global_alpha = night * (0.42 + 0.2 * (x * 0.021 - time * 0.6).sin())
    pen.translate(
      x,
      stage.panel.y * (0.66 + 0.17 * (x * 0.008 + time * 0.25).sin() + 0.05 * (x * 0.027).sin()),
    )
    pen.scale(1, 110.0 + 35.0 * (x * 0.016 + time * 0.4).sin() + 25.0 * scatter(i, 10))
    pen.fill_rect(-5, -1, 10, 1.1)
    pen.restore()
  }
}

// A beam falls from the sun onto just the words that it can melt, down to their lowest row.
pub fn draw_sunbeam(pen: Pen, stage: Stage, outlook: Outlook, carving: Carving) {
  pieces = carving.pieces.values()
  warm = pieces.filter(it => it.letter is not none and not it.is_shaded).map(it => it.area)
  shaded = pieces.filter(it => it.is_shaded).map(it => it.area)
  for (across, strength) in [(sun_inset, outlook.left_sun), (1.0 - sun_inset, outlook.right_sun)] {
    if strength < 0.01 { continue }
    shadows = outermost(shaded.map(area => shadow_of(area, stage.panel, across < 0.5)))
    for band in 0..=fringe_bands {
      pen.save()
      for shadow in shadows { keep_off(pen, stage, shadow, band_width * F64(band)) }
      if band < fringe_bands { keep_near(pen, shadows, band_width * F64(band + 1)) }
      brightness = strength * strength * F64(band + 1) / F64(fringe_bands + 1)
      draw_rays(pen, stage.width * across, stage.panel.y * sun_height, warm, brightness)
      pen.restore()
    }
  }
}

// Most shadows lie inside another, and each that's left is traced many times a frame.
fn outermost(areas: [Area]) -> List<Area> {
  var kept = List<Area>()
  for area in areas.sorted_by(it => -it.width * it.height) {
    if not kept.any(it => it.holds(area)) { kept.push(area) }
  }

  kept
}

// A shaded piece's shadow runs on to the panel's corner, away from the words that are lit. So the
// shade is all of a piece, and no ray shows between its words.
fn shadow_of(area: Area, panel: Area, is_sun_on_left: Bool) -> Area {
  if is_sun_on_left {
    (x, y) = (area.x - shadow_margin, area.y)
    Area { x, y, width: panel.right() + panel_rim - x, height: panel.bottom() + panel_rim - y }
  } else {
    (x, y) = (panel.x - panel_rim, panel.y - panel_rim)
    Area { x, y, width: area.right() + shadow_margin - x, height: area.bottom() - y }
  }
}

// Nothing more is drawn within `reach` of this area, until the pen is restored.
fn keep_off(pen: Pen, stage: Stage, area: Area, reach: F64) {
  pen.begin_path()
  pen.rect(0, 0, stage.width, stage.height)
  trace_around(pen, area, reach)
  pen.clip(:evenodd)
}

// Nothing more is drawn beyond `reach` of these areas, until the pen is restored.
fn keep_near(pen: Pen, areas: [Area], reach: F64) {
  pen.begin_path()
  for area in areas { trace_around(pen, area, reach) }
  pen.clip()
}

fn trace_around(pen: Pen, area: Area, reach: F64) {
  (width, height) = (area.width + 2.0 * reach, area.height + 2.0 * reach)
  pen.round_rect(area.x - reach, area.y - reach, width, height, reach)
}

fn draw_rays(pen: Pen, x: F64, top: F64, targets: [Area], brightness: F64) {
  foot = targets.map(area => area.bottom()).max() else return

  // A ray that passes the corner of a higher row lands further out.
  landings = targets.flat_map(area => {
    [area.x, area.right()].map(corner => mix(x, corner, (foot - top) / (area.bottom() - top)))
  })

  left = landings.min() else return
  right = landings.max() else return
  light = fade_down(pen, top, foot, sunlight.css(alpha: 0.0), sunlight.css(alpha: 0.0))
  light.add_color_stop(0.2, sunlight.css(alpha: 0.5 * brightness))
  light.add_color_stop(0.62, sunlight.css(alpha: 0.34 * brightness))
  pen.fill_style = light
  for ray in 0..7 {
    (from, to) = (mix(left, right, F64(ray) / 6.7), mix(left, right, (F64(ray) + 0.7) / 6.7))
    fill_shape(pen, [(x, top), (from, foot), (to, foot)])
  }
}

pub fn draw_snowfall(pen: Pen, stage: Stage, outlook: Outlook, time: F64) {
  snowfall = max(1.0 - outlook.sun() - outlook.night, 0.0) * (1.0 - outlook.thaw)
  pen.fill_style = white.css(alpha: 0.75 * snowfall)
  for i in 0..stage.how_many(16.0) {
    size = mix(0.8, 2.0, scatter(i, 11))
    x = scatter(i, 12) * stage.width + 14.0 * (time * 0.6 + F64(i)).sin()
    fill_oval(pen, x, fraction(scatter(i, 13) + time * size * 0.025) * stage.height, size, size)
  }
}
