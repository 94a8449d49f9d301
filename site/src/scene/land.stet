// The mountains, the forest and the ground, which turn from white to green as spring goes on.
import browser
import math { tau }
import ./layout { Stage }
import ./outlook { Outlook }
import ./paint { Color, Pen, fade_down, fill_oval, fill_shape, mix, scatter }

const snow = Color(0xf4faff)
const petals = [Color(0xffd84d), Color(0xc79bff), Color(0xffffff), Color(0xff9ec4)]

pub fn draw_land(pen: Pen, stage: Stage, outlook: Outlook) {
  for i in 0..=stage.how_many(170.0) {
    x = F64(i) * 170.0 + 70.0 * scatter(i, 20) - 20.0
    draw_mountain(pen, x, stage.panel.y * mix(0.55, 0.85, scatter(i, 21)), stage.ground, outlook)
  }

  horizon = stage.ground - 26.0
  for i in 0..=stage.how_many(21.0) {
    draw_pine(
      pen,
      F64(i) * 21.0 + 12.0 * scatter(i, 22),
      horizon + 4.0,
      mix(45.0, 105.0, scatter(i, 23)),
      outlook,
    )
  }

  draw_ground(pen, stage, horizon, outlook)
}

fn draw_mountain(pen: Pen, x: F64, peak: F64, foot: F64, outlook: Outlook) {
  height = foot - peak
  rock = Color(0x8ba3cf)
    .toward(Color(0x6f9bab), outlook.thaw)
    .toward(Color(0x10204a), 0.7 * outlook.night)
  pen.fill_style = fade_down(
    pen,
    peak,
    foot,
    outlook.lit(rock),
    outlook.lit(rock.toward(snow, 0.5 - 0.4 * outlook.night)),
  )
  fill_shape(pen, [(x, peak), (x + height * 1.2, foot), (x - height * 1.2, foot)])

  cap = height * mix(0.3, 0.1, outlook.thaw)
  jags = [
    (0.0, 0.0), (1.2, 1.0), (0.55, 0.75), (0.25, 1.1), (-0.15, 0.7), (-0.5, 0.95), (-0.65, 0.8),
    (-1.2, 1.0),
  ]
  pen.fill_style = outlook.lit(snow)
  fill_shape(pen, jags.map(((across, down)) => (x + across * cap, peak + down * cap)))
  pen.fill_style = Color(0x28437c).css(alpha: 0.14)
  fill_shape(pen, [(x, peak), (x + height * 1.2, foot), (x + height * 0.25, foot)])
}

fn draw_pine(pen: Pen, x: F64, foot: F64, height: F64, outlook: Outlook) {
  needles = Color(0x3f6f85).toward(Color(0x2a6e55), outlook.thaw)
  for tier in 0..3 {
    (base, reach) = (foot - height * 0.26 * F64(tier), height * (0.26 - 0.06 * F64(tier)))
    tip = base - height * 0.48
    pen.fill_style = outlook.lit(needles)
    fill_shape(pen, [(x, tip), (x + reach, base), (x - reach, base)])

    cover = 0.7 * (1.0 - outlook.thaw)
    pen.fill_style = outlook.lit(snow, alpha: 0.9)
    fill_shape(pen, [
      (x, tip),
      (x + reach * cover * 0.4, mix(tip, base, cover * 0.9)),
      (x - reach * cover, mix(tip, base, cover)),
    ])
  }
}

// The grass is there all along, under drifts that shrink.
fn draw_ground(pen: Pen, stage: Stage, horizon: F64, outlook: Outlook) {
  greening = min(outlook.thaw * 2.2, 1.0)
  far = Color(0xdcebf8).toward(Color(0x9ccf7c), greening)
  near = Color(0xc9def2).toward(Color(0x559f58), greening)
  pen.fill_style = fade_down(pen, horizon, stage.height, outlook.lit(far), outlook.lit(near))
  pen.fill_rect(0, horizon, stage.width, stage.height - horizon)

  pen.fill_style = outlook.lit(snow)
  for i in 0..stage.how_many(22.0) {
    left = 1.0 - outlook.thaw * mix(0.85, 1.7, scatter(i, 24))
    y = mix(horizon + 8.0, stage.height, scatter(i, 25))
    fill_oval(pen, scatter(i, 26) * stage.width, y, 120.0 * left, 12.0 * left)
  }
}

pub fn draw_flowers(pen: Pen, stage: Stage, outlook: Outlook, time: F64) {
  for i in 0..stage.how_many(13.0) {
    growth = ((outlook.thaw - mix(0.2, 0.88, scatter(i, 27))) * 9.0).clamp(0.0, 1.0)
    if growth == 0.0 { continue }
    (x, foot) =
      (scatter(i, 28) * stage.width, mix(stage.ground + 18.0, stage.height, scatter(i, 29)))
    (head_x, head_y) = (x + 1.5 * (time * 1.4 + x).sin(), foot - 13.0 * growth)
    pen.fill_style = outlook.lit(Color(0x2f7d45))
    fill_shape(pen, [(x - 1.2, foot), (x + 1.2, foot), (head_x, head_y)])

    // Petals keep their color at night, since they're the reward for a long season.
    pen.fill_style = petals[i % petals.size].css(alpha: 1.0 - 0.25 * outlook.night)
    for petal in 0..5 {
      angle = tau * F64(petal) / 5.0 + x
      fill_oval(
        pen,
        head_x + 2.8 * growth * angle.cos(),
        head_y + 2.8 * growth * angle.sin(),
        2.0 * growth,
        2.0 * growth,
      )
    }
  }
}
