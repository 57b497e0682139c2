// The shuttles: enameled cradles with brass rollers, which carry a wheel on their face.
import shading { Quad, Rgba, Vec2, abs, rgb, sin, vec2 }
import ../work/crew { Crew }
import ./figure { Painted }
import ./glow { Glow }
import ./motion
import ./shapes { Paint, box, disc }
import ./sky { Conditions }

const enamel = rgb(0.03, 0.42, 0.42)
const brass = rgb(0.85, 0.6, 0.22)
const lamplight = rgb(0.75, 1, 0.85)

// `lamp` is how brightly it's lit, from 0 to 1.
pub data Figure { at: Vec2, lamp: F32 }

pub fn figures(workers: Crew, phase: F32, now: Conditions) -> List<Figure> {
  workers.shuttles.map(one => {
    dozing = 0.14 + sin(now.seconds * 1.2 - F32(one.bay.x) * 0.6) * 0.1
    Figure {
      at: motion.glide(one.before, one.from, one.at, phase),
      lamp: if one.state == :parked { dozing } else { 1 },
    }
  })
}

pub fn Figure.glow(self) -> Glow { Glow { at: @at, reach: 3, color: lamplight * @lamp * 0.8 } }

pub Figure is Painted {
  fn quad(self) -> Quad { Quad.square(@at, 0.6) }

  fn color_at(self, at: Vec2, now: Conditions) -> Rgba {
    (offset, middle) = (at - @at, Vec2.zero())
    shade = (0.5 + @lamp * 0.5) * (1 - offset.y * 0.8 - offset.x * 0.3)

    var paint = Paint { softness: now.pixel }
    paint.add(box(offset, middle, vec2(0.47, 0.47), 0.17), enamel * 0.15)
    paint.add(box(offset, middle, vec2(0.45, 0.45), 0.15), enamel * shade)
    paint.add(disc(offset.abs(), vec2(0.34, 0.34), 0.05), brass * shade)
    paint.add(disc(offset, middle, 0.33), enamel * 0.12)
    paint.add(abs(disc(offset, middle, 0.33)) - 0.018, brass * shade)
    paint.add(disc(offset, middle, 0.13), lamplight * @lamp)
    paint.color
  }
}
