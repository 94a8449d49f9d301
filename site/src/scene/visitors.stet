// The guests, of whom one more arrives each day, and the snowman, who won't last.
import browser
import ./layout { Stage }
import ./outlook { Outlook }
import ./paint { Color, Pen, fill_oval, fill_shape, mix, scatter }

const coats = [Color(0xd9534f), Color(0x2e6fb0), Color(0xe8a13a), Color(0x3b8f6e), Color(0x7d5bb5)]
const faces = [Color(0xf3c9a5), Color(0x9c6644), Color(0xd9a066)]
const coal = Color(0x25304a)

pub fn draw_guests(pen: Pen, stage: Stage, outlook: Outlook, time: F64) {
  lawn = stage.height - stage.ground
  for i in 0..outlook.guests.ceil().to_int_clamped(0, 100) {
    stroll = time * mix(0.05, 0.1, scatter(i, 40)) + F64(i)
    x = stage.width
      * (0.5 + (0.1 + 0.25 * scatter(i, 41)) * F64(1 - 2 * (i % 2)) + 0.04 * stroll.sin())
    size = mix(0.55, 1.0, lawn / 68.0) * mix(0.85, 1.15, scatter(i, 42))
    pen.save()
    pen.global_alpha = min(outlook.guests - F64(i), 1.0)

    // Each guest stands a little nearer than the last, so that they overlap correctly.
    pen.translate(x, stage.ground + lawn * (0.95 - 0.65 / (1.0 + F64(i) * 0.12)))
    pen.scale(if stroll.cos() < 0.0 { -size } else { size }, size)
    draw_guest(pen, i, outlook, (time * 4.0 + F64(i)).sin() * stroll.cos())
    pen.restore()
  }
}

fn draw_guest(pen: Pen, number: Int, outlook: Outlook, stride: F64) {
  pen.fill_style = coal.css(alpha: 0.16)
  fill_oval(pen, 0.0, 0.0, 11.0, 2.5)
  pen.fill_style = outlook.lit(coal)
  pen.fill_rect(-4.0 + stride * 1.5, -8, 3, 8)
  pen.fill_rect(1.0 - stride * 1.5, -8, 3, 8)
  pen.fill_style = outlook.lit(coats[number % coats.size])
  fill_shape(pen, [(-8.0, -7.0), (8.0, -7.0), (5.0, -25.0), (-5.0, -25.0)])
  fill_oval(pen, 0.0, -29.0, 6.8, 7.0)
  pen.fill_style = outlook.lit(Color(0xffffff))
  fill_oval(pen, 1.8, -29.0, 5.0, 5.4)
  pen.fill_style = outlook.lit(faces[number % faces.size])
  fill_oval(pen, 2.4, -29.0, 3.3, 3.7)

  // A suitcase by day is a lantern on closing night.
  pen.fill_style = Color(0xffd166).css(alpha: 0.2 * outlook.night)
  fill_oval(pen, 10.0, -10.0, 13.0, 13.0)
  pen.fill_style = Color(0x7a4b2a).toward(Color(0xffe08a), outlook.night).css()
  pen.fill_rect(7, -13.5, mix(9.0, 5.5, outlook.night), 7)
}

pub fn draw_snowman(pen: Pen, stage: Stage, outlook: Outlook) {
  lawn = stage.height - stage.ground
  left = 1.0 - 0.93 * outlook.thaw
  head = -62.0 * left
  pen.save()
  pen.translate(stage.width * 0.065, stage.ground + lawn * 0.72)
  pen.scale(lawn / 68.0, lawn / 68.0)
  for (y, radius) in [(-16.0, 21.0), (-42.0, 15.5), (-62.0, 11.0)] {
    pen.fill_style = outlook.lit(Color(0x9dbfe0))
    fill_oval(pen, 0.5, y * left + 0.5, radius + 1.5, radius * left + 1.5)
    pen.fill_style = outlook.lit(Color(0xffffff))
    fill_oval(pen, 0.0, y * left, radius, radius * left)
  }

  pen.fill_style = outlook.lit(Color(0xf08a2c))
  fill_shape(pen, [(3.0, head - 1.0), (19.0, head + 2.0), (3.0, head + 3.5)])
  pen.fill_style = outlook.lit(coal)
  for (x, y) in [(-2.0, -65.0), (6.0, -65.0), (3.0, -45.0), (3.0, -37.0)] {
    fill_oval(pen, x, y * left, 1.5, 1.5)
  }

  pen.translate(0, head - 9.0 * left)
  pen.rotate(-0.1 - 0.4 * outlook.thaw)
  pen.fill_rect(-12, -2, 24, 3)
  pen.fill_rect(-7.5, -15, 15, 14)
  pen.restore()
}
