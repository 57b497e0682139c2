// The wheels, which stand on edge and face the viewer.
import shading {
  Quad, Rgb, Rgba, Vec2, abs, direction, fract, noise, random, rgb, saturate, sin, smoothstep, srgb,
  vec2,
}
import ../rules/calendar
import ../rules/cell { Cell }
import ../rules/cheese { Cheese, Kind }
import ../rules/stock { Wheel }
import ../work/cave { Cave }
import ./figure { Painted }
import ./glow { Glow }
import ./motion
import ./shapes { Paint, box }
import ./sky { Conditions }

const radius: F32 = 0.38

const curd = srgb(0xfff6dc)
const straw = srgb(0xffd95e)

// The legend in style.css has these colors too.
table ripe_rind(kind: Kind) -> u32 {
  :reblochon => 0xfaa05c
  :gouda     => 0xfabc12
  :raclette  => 0xee8614
  :mimolette => 0xe04e18
  :comte     => 0xbc6412
}

pub data Figure {
  at: Vec2,
  seed: F32,
  kind: Kind,
  rind: Rgb,
  ripeness: F32,
  is_ordered: Bool,
  gleam: F32 = 0,
  is_buried: Bool = false,
  is_ringed: Bool = false,
}

pub fn Figure.new(wheel: Wheel, at: Vec2, tick: Int) -> Figure {
  (kind, ripeness) = (wheel.cheese.kind, ripeness_of(wheel.cheese, tick))
  rind = rind_color(kind, ripeness)
  Figure {
    at,
    seed: random(wheel.id) * 50,
    kind,
    rind,
    ripeness,
    is_ordered: wheel.cheese.is_ordered,
  }
}

pub fn figures(cave: Cave, phase: F32, now: Conditions, ringed: Cell?) -> List<Figure> {
  buried = Set.of(cave.buried())
  cave.stock.wheels.map((at, wheel) => Figure {
    ..Figure(wheel, motion.glide(wheel.before, wheel.from, at, phase), cave.stock.now),
    gleam: gleam_of(wheel.cheese, now),
    is_buried: buried.has(at),
    is_ringed: wheel.from == ringed,
  })
}

fn ripeness_of(one: Cheese, now: Int) -> F32 {
  saturate(F32(now - one.made) / F32(one.ripe_at() - one.made))
}

// Every kind starts as pale curd and turns to straw, before it takes on a color of its own.
fn rind_color(kind: Kind, ripeness: F32) -> Rgb {
  curd.mix(straw, saturate(ripeness * 2.5)).mix(srgb(ripe_rind(kind)), smoothstep(0.2, 1, ripeness))
}

// A gleam passes over the wheels again and again, in the order in which they're due. So it runs
// from the front of a tidy gallery to the back.
fn gleam_of(one: Cheese, now: Conditions) -> F32 {
  lag = fract(now.seconds / 14 - F32(one.due) / F32(9 * calendar.day))
  smoothstep(0.14, 0, abs(lag - 0.5))
}

pub fn Figure.glow(self) -> Glow {
  tint = (@rind * rgb(1, 0.8, 0.45)).mix(rgb(1, 0.5, 0.06), 0.3)
  Glow { at: @at, reach: 3 + @gleam * 0.8, color: tint * (0.27 + @gleam * 0.4) }
}

pub Figure is Painted {
  fn quad(self) -> Quad { Quad.square(@at, 0.8) }

  fn color_at(self, at: Vec2, now: Conditions) -> Rgba {
    offset = (at - @at) / radius

    // The face turns as the wheel rolls, while the light stays at the top left.
    face = offset.rotate(direction(@seed - @at.x))
    out = offset.length()
    toward_light = offset.dot(vec2(-0.55, -0.8))
    shoulder = smoothstep(0.68, 1, out)
    shade = (0.92 + @gleam * 0.18) * (1 + toward_light * (0.1 + shoulder * 0.4) - shoulder * 0.3)
    mottle = (noise(face * 3 + @seed) - 0.5) * 0.3 * @ripeness

    var paint = Paint { softness: now.pixel / radius }
    paint.add(out - 1, @rind * (shade + mottle))
    groove = @rind * rgb(0.55, 0.42, 0.3)
    paint.add(abs(out - 0.74) - 0.025, groove, 0.7)
    paint.add(max(markings(@kind, face), out - 0.7), groove, 0.3 + @ripeness * 0.3)
    if @ripeness >= 1 { add_seal(edit paint, face) }
    if @is_buried { paint.add(abs(out - 1.06) - 0.08, rgb(0.2, 0.45, 1)) }
    if @is_ordered { add_ribbon(edit paint, face, now.seconds) }
    if @is_ringed { paint.add(abs(out - 1.24) - 0.07, rgb(1, 1, 1)) }
    paint.color
  }
}

// The pattern that each kind's mold presses into it.
fn markings(kind: Kind, face: Vec2) -> F32 {
  match kind {
    :reblochon => abs(fract(face.x * 3) - 0.5) / 3 - 0.04
    :gouda => abs(face.length() - 0.48) - 0.035
    :raclette => min(abs(fract(face.x * 2.5) - 0.5), abs(fract(face.y * 2.5) - 0.5)) / 2.5 - 0.03
    :mimolette => ((face * 3).map(fract) - 0.5).length() / 3 - 0.08
    :comte => abs(sin(face.y.atan2(face.x + 1e-6) * 4)) * face.length() / 4 - 0.03
  }
}

// A ripe wheel gets the cellar's green seal.
fn add_seal(edit paint: Paint, face: Vec2) {
  seal = box(face, Vec2.zero(), vec2(0.36, 0.22), 0.08)
  paint.add(seal - 0.06, rgb(0.95, 0.87, 0.62))
  paint.add(seal, rgb(0.07, 0.24, 0.08))
}

// An ordered wheel is tied with a ribbon, and rings spread from it so that it's easy to find.
fn add_ribbon(edit paint: Paint, face: Vec2, seconds: F32) {
  band = max(min(min(abs(face.x), abs(face.y)) - 0.13, face.length() - 0.3), face.length() - 1)
  paint.add(band - 0.06, rgb(1, 0.92, 0.8))
  paint.add(band, rgb(0.55, 0.005, 0.03))

  spread = fract(seconds * 0.6)
  paint.add(abs(face.length() - 1.1 - spread * 0.85) - 0.07, rgb(1, 0.25, 0.25), 1 - spread)
}
