// Draws the sentence over the door.
import browser
import ../sentence { Letter }
import ./alphabet { glyph, glyph_height }
import ./carving { Carving, Piece }
import ./layout { letter_gap }
import ./paint { Color, Pen, fade_down, fill_drop, fill_shape, fraction, mix, outline, scatter }

const ice = Color(0x9fe3fb)
const shaded_ice = Color(0x5c86bd)
const warm_ice = Color(0xffc94d)
const cracked_ice = Color(0xff7d75)
const white = Color(0xffffff)
const deep = Color(0x0a2148)

pub fn draw_carving(pen: Pen, carving: Carving, time: F64) {
  pen.line_cap = :round
  pen.line_join = :round
  for _, piece in carving.pieces {
    pen.save()
    pen.global_alpha = min(piece.solidity * 2.5, 1.0)

    // A word shivers while it's turning red, and is still once it has.
    pen.translate(piece.blame * (1.0 - piece.blame) * 14.0 * (time * 45.0).sin(), 0)
    if piece.letter is some(letter) {
      draw_letter(pen, piece, letter, time)
    } else {
      draw_ledge(pen, piece)
    }

    pen.restore()
  }

  pen.fill_style = "#5fc4f0"
  for drop in carving.drops { fill_drop(pen, drop.x, drop.y, 2.8) }
}

fn color_of(piece: Piece) -> Color {
  ice
    .toward(shaded_ice, piece.shade)
    .toward(warm_ice, piece.glow)
    .toward(cracked_ice, piece.blame * (1.0 - 0.5 * piece.glow))
}

fn draw_letter(pen: Pen, piece: Piece, letter: Letter, time: F64) {
  area = piece.area
  scale = area.width / (glyph(letter).width + letter_gap)
  color = color_of(piece)
  shine = 0.85 - 0.6 * piece.shade - 0.25 * max(piece.glow, piece.blame)

  // The same strokes make the shadow, the side, the face and the glint, each a little further up.
  pen.stroke_style = deep.css(alpha: 0.55)
  stroke_letter(pen, piece, letter, 0.6, 1.5)
  pen.stroke_style = color.toward(deep, 0.35).css()
  stroke_letter(pen, piece, letter, 0.2, 1.5)
  pen.stroke_style =
    fade_down(pen, area.y, area.bottom(), color.toward(white, shine).css(), color.css())
  stroke_letter(pen, piece, letter, -0.05, 1.2)
  pen.stroke_style = white.css(alpha: shine)
  stroke_letter(pen, piece, letter, -0.35, 0.25)

  fall = fraction(time * 1.3 + area.x * 0.37)
  pen.fill_style = color.css(alpha: piece.glow * (1.0 - fall))
  fill_drop(pen, area.center_x(), area.bottom() + 60.0 * fall * fall, scale * 0.55)
}

// A melting letter slumps onto its foot, and spreads there.
fn stroke_letter(pen: Pen, piece: Piece, letter: Letter, offset: F64, thickness: F64) {
  (area, shape) = (piece.area, glyph(letter))
  scale = area.width / (shape.width + letter_gap)
  slump = 1.0 - piece.solidity
  height = (area.height - 3.0 * scale) * (1.0 - slump * slump)
  pen.begin_path()
  for stroke in shape.strokes {
    outline(pen, stroke.map(((across, down)) => {
      depth = down / glyph_height
      x = (across - shape.width / 2.0) * (1.0 + slump * (depth - 0.6)) + slump * (down * 1.7).sin()
      (
        area.center_x() + (x + offset) * scale,
        area.bottom() + (offset - 0.9) * scale - (1.0 - depth) * height,
      )
    }))
  }

  pen.line_width = thickness * scale
  pen.stroke()
}

// The ledge is the handle for a whole word. Icicles hang from it, with a drop in the middle.
fn draw_ledge(pen: Pen, piece: Piece) {
  area = piece.area
  (left, right, top) = (area.x + 2.0, area.right() - 2.0, area.y + 3.0)
  color = color_of(piece)
  pen.fill_style =
    fade_down(pen, top, area.bottom(), color.css(alpha: 0.75), color.css(alpha: 0.25))
  pen.fill_rect(left, top, right - left, 4)

  count = (area.width / 11.0).to_int_clamped(1, 60)
  for i in 0..count {
    x = mix(left, right, (F64(i) + 0.5) / F64(count))
    if (x - area.center_x()).abs() < 10.0 { continue }
    fill_shape(pen, [
      (x - 3.0, top + 4.0),
      (x + 3.0, top + 4.0),
      (x, top + 9.0 + 10.0 * scatter(i, 2)),
    ])
  }

  pen.fill_style = color.css()
  fill_drop(pen, area.center_x(), top + 15.0, 4.2)
}
