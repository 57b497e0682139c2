// Chalk lines where the rock is to be cut, and the drill that cuts it.
import math { tau }
import shading { Quad, Rgb, Rgba, Vec2, abs, direction, fract, random, rgb, sin, vec2 }
import ../rules/cell { Cell }
import ../rules/tunnels { Tunnels }
import ../work/drill { Drill }
import ./figure { Painted }
import ./glow { Glow }
import ./shapes { Paint, center_of, disc, stroke }
import ./sky { Conditions }

const white_chalk = rgb(1, 0.95, 0.85)
const green_chalk = rgb(0.3, 1, 0.45)

pub data Chalk { from: Vec2, to: Vec2, color: Rgb }

// A route is green if it ends by breaking through.
pub fn chalk(route: [Cell], galleries: Tunnels) -> List<Chalk> {
  last = route.last() else return []
  color = if galleries.is_uncut(last) { white_chalk } else { green_chalk }
  List.filled_by(route.size - 1, i => Chalk {
    from: center_of(route[i]),
    to: center_of(route[i + 1]),
    color,
  })
}

// A lone ring where the keys point, or nothing if they don't.
pub fn cursor(pointed_at: Cell?) -> List<Chalk> {
  at = center_of(pointed_at else return [])
  [Chalk { from: at - vec2(0.01, 0), to: at, color: white_chalk }]
}

pub Chalk is Painted {
  fn quad(self) -> Quad { Quad.stroke(@from, @to, 0.5) }

  fn color_at(self, at: Vec2, now: Conditions) -> Rgba {
    var paint = Paint { softness: now.pixel }
    paint.add(stroke(at, @from.mix(@to, 0.42), @from.mix(@to, 0.58), 0.035), @color, 0.8)
    paint.add(disc(at, @to, 0.3), @color, 0.15)
    paint.add(abs(disc(at, @to, 0.3)) - 0.025, @color, 0.8)
    paint.color
  }
}

// `from` is the last cell that it has finished.
pub data Bit { from: Vec2, at: Vec2 }

// Only the first drill is at work, so this has one item or none.
pub fn bits(drills: [Drill], phase: F32) -> List<Bit> {
  working = drills.first() else return []
  progress = (F32(working.ticks_spent) + phase) / F32(drill.ticks_per_cell)
  from = center_of(working.route[0])
  [Bit { from, at: from.mix(center_of(working.route[1]), progress) }]
}

pub fn Bit.glow(self) -> Glow { Glow { at: @at, reach: 4, color: rgb(2.4, 1.6, 0.7) } }

pub Bit is Painted {
  fn quad(self) -> Quad { Quad.square(@at, 2) }

  fn color_at(self, at: Vec2, now: Conditions) -> Rgba {
    offset = at - @at
    var paint = Paint { softness: now.pixel }
    for spark in 0..18 {
      age = fract(now.seconds * 1.8 + random(spark))
      flown = direction(F32(spark) * tau / 18) * (0.3 + age * 1.2) + vec2(0, age * age * 0.4)
      paint.add(disc(offset, flown, 0.07 - age * 0.04), rgb(1.5, 1, 0.35), 1 - age)
    }

    teeth = sin(offset.y.atan2(offset.x + 1e-6) * 9 + now.seconds * 50) * 0.05
    paint.add(offset.length() - 0.44 - teeth, rgb(0.55, 0.58, 0.62) * (1 - offset.y))
    paint.add(offset.length() - 0.2, rgb(0.03, 0.3, 0.3))
    paint.color
  }
}
