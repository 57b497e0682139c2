// What stands on the meadow: the dairy, the shop, a headframe over each ramp, and the cows.
import shading {
  Quad, Rgb, Rgba, Vec2, abs, direction, fract, noise, rgb, sin, smoothstep, step, vec2,
}
import ../rules/layout
import ./figure { Painted }
import ./shapes { Paint, box, disc, ground, stroke }
import ./sky { Conditions }

const timber = rgb(0.2, 0.085, 0.03)
const plaster = rgb(0.85, 0.76, 0.58)
const iron = rgb(0.035, 0.03, 0.03)

pub type Model = dairy | shop | headframe | cow

// `facing` is 1, or -1 for a mirror image.
pub data Prop { model: Model, x: F32, facing: F32 = 1 }

// The two houses hide the ends of the ramps, where wheels appear and vanish.
pub const props: List<Prop> = [
  Prop { model: :headframe, x: F32(layout.west), facing: -1 },
  Prop { model: :headframe, x: F32(layout.east) },
  Prop { model: :dairy, x: 5 },
  Prop { model: :shop, x: 37.6 },
  Prop { model: :cow, x: 0.6 },
  Prop { model: :cow, x: 17.2 },
  Prop { model: :cow, x: 21.3, facing: -1 },
  Prop { model: :cow, x: 25.9, facing: -1 },
]

pub Prop is Painted {
  fn quad(self) -> Quad {
    Quad.rectangle(vec2(@x, ground - 2.5), vec2(if @model == :headframe { 13 } else { 6 }, 5), 0)
  }

  fn color_at(self, at: Vec2, now: Conditions) -> Rgba {
    // Each model is measured from the middle of its foot, with y running up.
    local = vec2((at.x - @x) * @facing, ground - at.y)
    var paint = Paint { softness: now.pixel }
    match @model {
      :dairy => add_dairy(edit paint, local, now)
      :shop => add_shop(edit paint, local, now)
      :headframe => add_headframe(edit paint, local, now.seconds)
      :cow => add_cow(edit paint, local, now.seconds + @x * 7, now.night)
    }

    paint.color * now.daylight().opaque()
  }
}

// At night this cancels the daylight, so that a window shines by itself.
fn window(now: Conditions) -> Rgb {
  rgb(0.06, 0.1, 0.13).mix(rgb(1, 0.6, 0.16) / now.daylight(), now.night)
}

fn add_dairy(edit paint: Paint, at: Vec2, now: Conditions) {
  rise = at.y - 3
  steam = noise(vec2(at.x * 2.5, at.y * 2 - now.seconds * 0.7))
  plume = smoothstep(
    0.2 + rise * 0.25,
    0,
    abs(at.x - 1.1 - rise * rise * 0.2 - (steam - 0.5) * rise * 0.4),
  )
  paint.add(-rise, plaster * 1.3, plume * steam * smoothstep(2, 0.5, rise))
  paint.add(box(at, vec2(1.1, 2.55), vec2(0.18, 0.45)), plaster * 0.45)

  roof = at.y - 2.85 + abs(at.x) * 0.5
  paint.add(max(abs(at.x) - 1.9, roof), timber * (1.3 + fract(at.y * 5) * 0.7))
  paint.add(box(at, vec2(0, 0.5), vec2(1.9, 0.65)), plaster)
  paint.add(max(abs(roof) - 0.12, abs(at.x) - 2.4), rgb(0.3, 0.05, 0.025))

  mirrored = vec2(abs(at.x), at.y)
  paint.add(box(mirrored, vec2(1.1, 0.65), vec2(0.42, 0.22)), rgb(0.05, 0.2, 0.08))
  paint.add(box(mirrored, vec2(1.1, 0.65), vec2(0.22, 0.22)), window(now))
  paint.add(box(mirrored, vec2(0.5, 1.85), vec2(0.2, 0.2)), window(now))
  paint.add(box(mirrored, vec2(0.5, 1.56), vec2(0.3, 0.07), 0.05), rgb(0.7, 0.04, 0.04))
  paint.add(box(at, vec2(0, 0.3), vec2(0.3, 0.6), 0.25), timber)
}

fn add_shop(edit paint: Paint, at: Vec2, now: Conditions) {
  gold = rgb(0.95, 0.55, 0.03).mix(window(now) * rgb(0.7, 0.45, 0.1), now.night)
  paint.add(box(at, vec2(0, 1), vec2(1.6, 1.15)), plaster * rgb(1, 0.85, 0.6))
  paint.add(
    max(abs(at.y - 2.45) - 0.35, abs(at.x) - 1.85 + (at.y - 2.1) * 0.8),
    rgb(0.07, 0.09, 0.13) * (1 + fract(at.y * 6) * 0.5),
  )
  paint.add(box(at, vec2(1.05, 0.5), vec2(0.28, 0.55)), timber)
  paint.add(box(at, vec2(-0.4, 0.7), vec2(0.95, 0.42)), window(now))
  shelf = vec2((fract(at.x / 0.45 + 0.9) - 0.5) * 0.45, at.y)
  paint.add(max(disc(shelf, vec2(0, 0.48), 0.18), abs(at.x + 0.4) - 0.9), gold)

  scallop = abs(sin(at.x * 9.425)) * 0.08
  awning = max(abs(at.x) - 1.67, max(at.y - 1.5, 1.15 - scallop - at.y))
  paint.add(awning, plaster.mix(rgb(0.55, 0.04, 0.03), step(0.5, fract(at.x * 1.5))))

  // The sign is a wheel with a wedge cut out of it.
  paint.add(disc(at, vec2(0, 2.05), 0.45), timber)
  paint.add(max(disc(at, vec2(0, 2.05), 0.35), min(at.y - 2.05, (at.x - at.y + 2.05) * 0.7)), gold)
}

fn add_headframe(edit paint: Paint, at: Vec2, seconds: F32) {
  paint.add(
    box(at, vec2(3.45, 0), vec2(3, 0.12)),
    timber * (1.2 + step(0.15, fract(at.x * 2)) * 0.8),
  )

  (mirrored, hub) = (vec2(abs(at.x), at.y), vec2(0, 1.9))
  paint.add(stroke(mirrored, vec2(0.75, 0), vec2(0.55, 1.15), 0.06), timber)
  paint.add(stroke(mirrored, vec2(0.55, 1.15), hub, 0.05), timber)
  paint.add(stroke(mirrored, vec2(0, 1.15), vec2(0.7, 1.15), 0.05), timber)

  spun = (at - hub).rotate(direction(seconds)).abs()
  paint.add(max(min(spun.x, spun.y) - 0.025, disc(at, hub, 0.4)), iron)
  paint.add(abs(disc(at, hub, 0.4)) - 0.045, rgb(0.02, 0.25, 0.25))
}

// A cow grazes, looks up now and then, and lies down at night.
fn add_cow(edit paint: Paint, place: Vec2, seconds: F32, night: F32) {
  at = place + vec2(0, night * 0.3)
  brown = rgb(0.3, 0.09, 0.025)
  hide = plaster.mix(brown, smoothstep(0.45, 0.5, noise(at * 4.5 + 3)))
  paint.add(stroke(at, vec2(-0.48, 0.72), vec2(-0.6 + sin(seconds * 2) * 0.06, 0.35), 0.025), brown)
  paint.add(
    box(vec2(abs(abs(at.x) - 0.32), at.y), vec2(0.07, 0.2), vec2(0.045, 0.22)),
    plaster * 0.8,
  )
  paint.add(disc(at, vec2(-0.15, 0.33), 0.09), rgb(0.85, 0.42, 0.36))
  paint.add(box(at, vec2(0, 0.56), vec2(0.5, 0.24), 0.16), hide)

  nod = direction(-0.85 + max(smoothstep(0.2, 0.7, sin(seconds * 0.35)), night * 0.7) * 1.3)
  head = vec2(0.42, 0.58) + nod * 0.3
  muzzle = head + nod.rotate(direction(-0.6)) * 0.18
  paint.add(stroke(at, vec2(0.4, 0.6), head, 0.135), brown)
  paint.add(stroke(at, head, muzzle, 0.1), plaster)
  paint.add(disc(at, muzzle, 0.09), rgb(0.85, 0.42, 0.36))
  paint.add(disc(at, head, 0.025), iron)
}
