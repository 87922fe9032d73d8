// What the player can do to a town.
import shading { Vec2 }
import ./island/streets { Layout }
import ./island/strokes { Stroke }

// `release` ends a tap or a drag that drew or cut. `end_change` ends one step of the keyboard's
// drag, so that Undo takes it by itself.
pub type Order =
  | draw(Stroke)
  | cut(Stroke)
  | release
  | end_change
  | undo
  | gust(Stroke)
  | follow(Vec2)
  | lay_out(Layout)
  | gale
