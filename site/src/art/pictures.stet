// The pictures that the hats make. The crowd reaches about 40 to each side of the king, and 23
// above and below him.
import shading { Rgb, Vec2, noise, sin, smoothstep, srgb, vec2 }
import ./paint { Paint, Point, gradient }

pub table Picture | title: Str {
  king            | "the king himself"
  ship            | "a ship at sunset"
  fox             | "a fox"
  balloons        | "balloons over the hills"
  owl             | "an owl under the moon"
  butterfly       | "a butterfly"
}

pub fn Picture.next(self) -> Picture { Picture.all[(Int(self) + 1) % Picture.all.size] }

pub fn Picture.color_at(self, at: Vec2) -> Rgb {
  var brush = Paint { at }
  match self {
    :king => paint_king(edit brush)
    :ship => paint_ship(edit brush)
    :fox => paint_fox(edit brush)
    :balloons => paint_balloons(edit brush)
    :owl => paint_owl(edit brush)
    :butterfly => paint_butterfly(edit brush)
  }

  brush.color
}

const cream: u32 = 0xfff6e4
const gold: u32 = 0xffc62e
const ink: u32 = 0x2a1e3c
const scarlet: u32 = 0xe02d3c

fn paint_king(edit brush: Paint) {
  brush.mirror()
  outward = (brush.at.length() - 12) / 30
  ray = smoothstep(-0.2, 0.2, sin(brush.at.y.atan2(brush.at.x) * 13))
  brush.color = gradient([0x22c4c8, 0x2f7fe8, 0x8a4be0, 0xf0509a], outward)
    .mix(gradient([0x128aa8, 0x2350b8, 0x5a2cb0, 0xb02c84], outward), ray)

  // His robe has a gold collar.
  brush.oval((0, 25), (27, 15), scarlet)
  brush.oval((0, 17), (16, 6), gold)
  brush.oval((0, 15), (13, 5), 0x9c1838)

  brush.oval((8.5, 1), (4, 7.5), 0xd8d4e4)
  brush.oval((0, 9), (9.5, 11), cream)
  brush.oval((0, -0.5), (8.6, 8), 0xf6b488)
  brush.disc((5.6, 2.4), 2.1, 0xf47c70)
  brush.oval((0, 7), (4.6, 3.6), 0x7c1430)
  brush.oval((0, 9.8), (2, 1), 0xf47c70)
  brush.oval((3.8, 5.4), (5, 1.7), 0xd8d4e4, turn: -0.2)
  brush.disc((0, 2.6), 2, 0xe4805c)
  brush.disc((3.5, -0.9), 1.35, ink)
  brush.line((2.3, -3.6), (5.6, -3.4), 0.6, cream)
  paint_crown(edit brush)
}

fn paint_crown(edit brush: Paint) {
  brush.triangle((-4.5, -8), (4.5, -8), (0, -20), gold)
  brush.triangle((1.5, -8), (9, -7), (11, -18), gold)
  brush.disc((0, -19), 1.7, gold)
  brush.disc((10.6, -17.3), 1.7, gold)
  brush.line((-8, -7.4), (8, -7.4), 1.7, 0xf09a1a)
  brush.disc((0, -10.4), 1.8, scarlet)
  brush.disc((7, -10.4), 1.2, 0x18b070)
}

fn paint_ship(edit brush: Paint) {
  at = brush.at
  brush.color = gradient([0x47309a, 0xc23c94, 0xff6a58, 0xffb040], (at.y + 23) / 33)
  brush.disc((-27, 5), 8.5, 0xffe884)
  brush.oval((28, -12), (9, 1.8), 0xffb0b0)
  brush.oval((32, -14), (5, 2), 0xffb0b0)
  brush.oval((-26, -15), (8, 1.6), 0xf08cb8)

  brush.line((0, 10), (0, -20), 0.6, ink)
  brush.triangle((0.5, -21.5), (0.5, -17), (8, -19), gold)
  brush.triangle((1.3, -16.5), (1.3, 6), (15, 6), cream)
  brush.triangle((-1.3, -15), (-1.3, 6), (-14, 6), 0xffdcb0)
  brush.disc((6, 0), 2.6, scarlet)
  brush.shape(max(brush.outside_oval((0, 6), (16, 10)), 7.5 - at.y), srgb(0x5c2a2c))
  brush.line((-14, 9.5), (14, 9.5), 0.5, gold)

  swell = sin(at.x * 0.55) * 0.9
  glitter = smoothstep(10, 3, (at.x + 27).abs()) * smoothstep(0, 0.6, sin(at.y * 2 + swell))
  sea = gradient([0x2cc8c8, 0x1c7cc8, 0x243c9c], (at.y - 13 + swell) / 9)
  brush.shape(13 - swell - at.y, sea.mix(srgb(gold), glitter))
}

fn paint_fox(edit brush: Paint) {
  leaves = noise(brush.at * 0.16 + 9) * 0.45
  brush.color =
    gradient([0xc4e04c, 0x40b058, 0x14807c, 0x20508c], brush.at.length() / 40 - 0.35 + leaves)
  brush.mirror()
  paint_flower(edit brush, (30, -11), gold)
  paint_flower(edit brush, (29, 12), 0xf878b0)

  brush.oval((0, 24), (13, 14), 0xc84818)
  brush.oval((0, 22), (6.5, 10), 0xf0d8c0)
  brush.triangle((2, -9), (15, -2), (12.5, -22), 0xe85c18)
  brush.triangle((6, -9), (12.5, -6), (11.6, -17), ink)
  brush.oval((0, -1), (14, 10.5), 0xff8424)
  brush.triangle((-3, -5), (18, 3), (-3, 17.5), cream)
  brush.triangle((-2, -8), (17.5, 2), (-2, 2), 0xff8424)
  brush.triangle((-6, 0), (6, 0), (0, 15), 0xff8424)
  brush.oval((0, 12.3), (2.6, 2), ink)
  brush.oval((6.3, -0.8), (2.8, 1.5), ink, turn: -0.45)
}

fn paint_flower(edit brush: Paint, center: Point, petals: u32) {
  offset = brush.offset_from(center)
  brush.shape(offset.length() - 4.6 - sin(offset.y.atan2(offset.x) * 5) * 1.4, srgb(petals))
  brush.disc(center, 1.7, cream)
}

fn paint_balloons(edit brush: Paint) {
  at = brush.at
  brush.color = gradient([0x2868e0, 0x48b4f4, 0xc8f0f4], (at.y + 23) / 40)
  brush.oval((-29, 7), (8, 2.4), cream)
  brush.oval((27, -16), (8, 2.4), cream)
  brush.shape(16 + sin(at.x * 0.13 + 1.6) * 4 - at.y, srgb(0x98d444))
  brush.shape(19.5 + sin(at.x * 0.17) * 2.5 - at.y, srgb(0x289c54))

  paint_balloon(edit brush, (0, -7), 13, (scarlet, gold))
  paint_balloon(edit brush, (-28, -13), 6, (0x9040d0, 0xffa8d8))
  paint_balloon(edit brush, (29, -5), 6.5, (0xff7820, cream))
}

fn paint_balloon(edit brush: Paint, center: Point, radius: F32, stripes: (u32, u32)) {
  (x, y) = center
  brush.line((x - radius * 0.2, y + radius), (x - radius * 0.15, y + radius * 1.6), 0.4, ink)
  brush.line((x + radius * 0.2, y + radius), (x + radius * 0.15, y + radius * 1.6), 0.4, ink)
  brush.oval((x, y + radius * 1.7), (radius * 0.25, radius * 0.18), 0x8a4c28)

  // The top is round, and the bottom narrows to the burner.
  offset = brush.offset_from(center) / radius
  half_width = if offset.y < 0.6 {
    max(1 - offset.y * offset.y, 0.01).sqrt()
  } else {
    max(1.25 - offset.y * 0.75, 0.1)
  }

  outside = if offset.y < 0.6 {
    offset.length() - 1
  } else {
    max(offset.x.abs() - half_width, offset.y - 1.3)
  }

  stripe = smoothstep(-0.3, 0.3, (offset.x / half_width * 7.5).cos())
  brush.shape(outside * radius, srgb(stripes.1).mix(srgb(stripes.0), stripe))
}

fn paint_owl(edit brush: Paint) {
  brush.color = gradient([0x283094, 0x5038b0, 0xb050b0], (brush.at.y + 23) / 46)
  brush.shape((0.86 - noise(brush.at * 0.9)) * 12, srgb(0xc8e8ff))
  brush.shape(
    max(brush.outside_oval((-28, -12), (7.5, 7.5)), -brush.outside_oval((-24, -14), (6.5, 6.5))),
    srgb(0xffec98),
  )
  brush.line((-42, 16), (42, 21), 1.5, 0x70402c)
  brush.oval((27, 15), (5.5, 2.3), 0x38b878, turn: -0.8)
  brush.oval((-28, 12), (5.5, 2.3), 0x38b878, turn: 0.8)

  brush.mirror()
  brush.oval((0, 5), (12, 13), 0xc07838)
  feathers = smoothstep(0.3, 0.8, sin(brush.at.y * 1.7 - sin(brush.at.x * 1.2).abs() * 2))
  brush.shape(brush.outside_oval((0, 8), (7.5, 9)), srgb(0xffe4b0).mix(srgb(0xd89448), feathers))
  brush.oval((11, 6), (3.6, 10), 0x884828, turn: 0.08)
  brush.triangle((3, -14), (12, -9), (11.5, -21), 0xa05c30)
  brush.oval((0, -8), (12.5, 9), 0xc07838)
  brush.disc((5.5, -7.8), 5.4, cream)
  brush.disc((5.5, -7.8), 3.6, gold)
  brush.disc((5.5, -7.8), 2.1, ink)
  brush.triangle((-2.2, -5), (2.2, -5), (0, 1), 0xff7820)
  brush.oval((4, 17.8), (2.4, 1.6), gold)
}

fn paint_butterfly(edit brush: Paint) {
  brush.color = gradient([0xfff0a0, 0xb0e070, 0x38b890], brush.at.length() / 44)
  brush.mirror()
  outward = (brush.at * vec2(1, 0.7)).length() / 30

  brush.oval((13, 11), (14.5, 9.5), ink, turn: 0.55)
  brush.shape(
    brush.outside_oval((13, 11), (12.3, 7.4), 0.55),
    gradient([gold, 0xff5838, 0xe02c98], outward * 1.2),
  )
  brush.oval((18, -8), (19, 11.5), ink, turn: -0.4)
  brush.shape(
    brush.outside_oval((18, -8), (16.6, 9.3), -0.4),
    gradient([0x60f0e0, 0x2888f8, 0x8838e0], outward),
  )
  brush.disc((26, -12), 4, cream)
  brush.disc((26, -12), 2.2, ink)
  brush.disc((10, 10), 2.2, cream)

  brush.line((0.5, -10), (5, -19), 0.55, ink)
  brush.disc((5, -19), 1.3, ink)
  brush.oval((0, 3), (2.5, 12), 0x58304c)
  brush.disc((0, -9), 2.7, 0x58304c)
}
