// The wheels, which stand on edge and face the viewer.
import shading {
  Quad, Rgb, Rgba, Vec2, abs, direction, fract, noise, rgb, saturate, sin, smoothstep, srgb, vec2,
}
import ../rules/calendar
import ../rules/cheese { Cheese, Kind }
import ../rules/stock { Stock }
import ./figure { Painted }
import ./glow { Glow }
import ./motion
import ./shapes { Paint, box }
import ./sky { Conditions }

pub const radius: F32 = 0.38

const curd = srgb(0xfff6dc)
const straw = srgb(0xffd95e)

// The legend in style.css has these colors too.
table ripe_rind(kind: Kind) -> u32 {
  :reblochon => 0xfaa05c
  :gouda     => 0xfabc12
  :raclette  => 0xee8614
  :mimolette => 0xe04e18
  :comte     => 0xbc6412
}

pub data Figure { at: Vec2, seed: F32, kind: Kind, rind: Rgb, ripeness: F32, gleam: F32 }

pub fn figures(stored: Stock, phase: F32, now: Conditions) -> List<Figure> {
  stored.wheels.map((at, wheel) => {
    ripeness = ripeness_of(wheel.cheese, stored.now)
    Figure {
      at: motion.glide(wheel.before, wheel.from, at, phase),
      seed: F32(wheel.id % 97),
      kind: wheel.cheese.kind,
      rind: rind_color(wheel.cheese.kind, ripeness),
      ripeness,
      gleam: gleam_of(wheel.cheese, now),
    }
  })
}

fn ripeness_of(one: Cheese, now: Int) -> F32 {
  saturate(F32(now - one.made) / F32(one.ripe_at() - one.made))
}

// Every kind starts as pale curd and turns to straw, before it takes on a color of its own.
fn rind_color(kind: Kind, ripeness: F32) -> Rgb {
  curd.mix(straw, saturate(ripeness * 2.5)).mix(srgb(ripe_rind(kind)), smoothstep(0.2, 1, ripeness))
}

// A gleam passes over the wheels again and again, in the order in which they're due. So it runs
// from the front of a tidy gallery to the back.
fn gleam_of(one: Cheese, now: Conditions) -> F32 {
  lag = fract(now.seconds / 14 - F32(one.due) / F32(9 * calendar.day))
  smoothstep(0.14, 0, abs(lag - 0.5))
}

pub fn Figure.glow(self) -> Glow {
  tint = (@rind * rgb(1, 0.8, 0.45)).mix(rgb(1, 0.5, 0.06), 0.3)
  Glow { at: @at, reach: 3 + @gleam * 0.8, color: tint * (0.27 + @gleam * 0.4) }
}

pub Figure is Painted {
  fn quad(self) -> Quad { Quad.square(@at, 0.6) }

  fn color_at(self, at: Vec2, now: Conditions) -> Rgba {
    offset = (at - @at) / radius

    // The face turns as the wheel rolls, while the light stays at the top left.
    face = offset.rotate(direction(@seed - @at.x))
    out = offset.length()
    toward_light = offset.dot(vec2(-0.55, -0.8))
    shoulder = smoothstep(0.68, 1, out)
    shade = (0.92 + @gleam * 0.18) * (1 + toward_light * (0.1 + shoulder * 0.4) - shoulder * 0.3)
    mottle = (noise(face * 3 + @seed) - 0.5) * 0.3 * @ripeness

    var paint = Paint { softness: now.pixel / radius }
    paint.add(out - 1, @rind * (shade + mottle))
    groove = @rind * rgb(0.55, 0.42, 0.3)
    paint.add(abs(out - 0.74) - 0.025, groove, 0.7)
    paint.add(max(markings(@kind, face), out - 0.7), groove, 0.3 + @ripeness * 0.3)
    if @ripeness >= 1 { add_seal(edit paint, face) }
    paint.color
  }
}

// The pattern that each kind's mold presses into it.
fn markings(kind: Kind, face: Vec2) -> F32 {
  match kind {
    :reblochon => abs(fract(face.x * 3) - 0.5) / 3 - 0.04
    :gouda => abs(face.length() - 0.48) - 0.035
    :raclette => min(abs(fract(face.x * 2.5) - 0.5), abs(fract(face.y * 2.5) - 0.5)) / 2.5 - 0.03
    :mimolette => ((face * 3).map(fract) - 0.5).length() / 3 - 0.08
    :comte => abs(sin(face.y.atan2(face.x + 1e-6) * 4)) * face.length() / 4 - 0.03
  }
}

// A ripe wheel gets the cellar's green seal.
fn add_seal(edit paint: Paint, face: Vec2) {
  seal = box(face, Vec2.zero(), vec2(0.36, 0.22), 0.08)
  paint.add(seal - 0.06, rgb(0.95, 0.87, 0.62))
  paint.add(seal, rgb(0.07, 0.24, 0.08))
}
