// The red van that backs up to the shop for a surprise order.
import shading { Quad, Rgba, Vec2, abs, mix, rgb, saturate, smoothstep, vec2 }
import ../work/orders { Van }
import ./figure { Painted }
import ./shapes { Paint, box, disc, ground }
import ./sky { Conditions }
import ./wheels

const parked_x: F32 = 41.4
const red = rgb(0.6, 0.02, 0.03)

// Where wheels ride on its bed, from the middle of the van. Any more than these aren't shown.
const seats = [
  vec2(0, -1.1), vec2(-0.77, -1.1), vec2(-1.54, -1.1), vec2(-0.385, -1.77), vec2(-1.155, -1.77),
]

pub data Figure { x: F32 }

// This is empty while the van is away.
pub fn figures(called: Van, phase: F32) -> List<Figure> {
  if called.nearness == 0 { return [] }
  away = saturate(1 - mix(F32(called.was), F32(called.nearness), phase) / F32(orders.drive_ticks))
  [Figure { x: parked_x + away * away * 24 }]
}

pub fn Figure.cargo(self, called: Van, tick: Int) -> List<wheels.Figure> {
  List.filled_by(
    min(called.load.size, seats.size),
    i => wheels.Figure(called.load[i], vec2(@x, ground) + seats[i], tick),
  )
}

pub Figure is Painted {
  fn quad(self) -> Quad { Quad.rectangle(vec2(@x + 1.5, ground - 1), vec2(7.5, 2), 0) }

  fn color_at(self, place: Vec2, now: Conditions) -> Rgba {
    (at, light) =
      (vec2(place.x - @x, ground - place.y), now.daylight() + rgb(0.2, 0.12, 0.03) * now.night)
    var paint = Paint { softness: now.pixel }
    paint.add(box(at, vec2(0, 0.5), vec2(2, 0.22), 0.06), red * light)
    paint.add(box(at, vec2(0.95, 1), vec2(0.5, 0.55), 0.2), red * light)
    paint.add(box(at, vec2(1.55, 0.7), vec2(0.45, 0.3), 0.2), red * light)
    paint.add(box(at, vec2(1, 1.18), vec2(0.32, 0.21), 0.1), rgb(0.5, 0.68, 0.75) * light)
    paint.add(box(at, vec2(-0.75, 0.64), vec2(1.15, 0.025)), rgb(0.9, 0.8, 0.6) * light)

    mirrored = vec2(abs(at.x), at.y)
    paint.add(disc(mirrored, vec2(1.25, 0.29), 0.29), rgb(0.02, 0.02, 0.02) * light)
    paint.add(disc(mirrored, vec2(1.25, 0.29), 0.13), rgb(0.9, 0.8, 0.6) * light)

    paint.add(disc(at, vec2(1.95, 0.76), 0.08), rgb(1, 0.85, 0.45))
    paint.add(
      abs(at.y - 0.76) - (at.x - 1.9) * 0.2,
      rgb(1, 0.8, 0.4),
      smoothstep(5, 1, at.x) * now.night * 0.4,
    )
    paint.color
  }
}
