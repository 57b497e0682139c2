// A gallery caves in from the back, or from the middle if it's joined. Stones drop from the roof
// and heap up, dust blows out of the door, and the heap knits into the rock.
import math { pi }
import shading {
  Quad, Rgb, Rgba, Vec2, direction, noise, random, rgb, saturate, sin, smoothstep, vec2,
}
import ../rules/cell { Cell }
import ../rules/layout
import ./figure { Painted }
import ./glow { Glow }
import ./shapes { Paint, box, center_of }
import ./sky { Conditions }

// How long each cell takes, and how much later than its neighbor it starts.
const seconds_to_settle: F32 = 2.3
const seconds_between_cells: F32 = 0.11

// `way` is the gallery with its doors. It's rock already, so `seconds` needn't be the cave's time.
pub data Fall { way: List<Cell>, seconds: F64 = 0.0 }

pub fn Fall.is_over(self) -> Bool { @age_at(0) > seconds_to_settle }

// How long ago the roof gave way at this step of the way.
fn Fall.age_at(self, step: Int) -> F32 {
  last = @way.size - 1
  from_start = if layout.is_on_track(@way[last]) {
    (2 * step - last).abs() / 2
  } else {
    last - step
  }

  F32(@seconds) - F32(from_start) * seconds_between_cells
}

// How much is left of the hollow there, from 1 to 0.
pub fn Fall.openness(self, step: Int) -> F32 { smoothstep(2, 0.8, @age_at(step)) }

pub fn Fall.glows(self) -> List<Glow> {
  List.filled_by(@way.size, step => Glow {
    at: center_of(@way[step]),
    reach: 3,
    color: rgb(0.55, 0.36, 0.16) * swell(@age_at(step) / seconds_to_settle),
  })
}

// Rises from 0 to 1 and sinks again, as `share` goes from 0 to 1.
fn swell(share: F32) -> F32 { max(sin(saturate(share).sqrt() * pi), 0) }

// ## Stones

// Where a cell's stones come to rest, in the order they fall.
const heap = [
  vec2(-0.02, 0.27),
  vec2(0.33, 0.28),
  vec2(-0.34, 0.26),
  vec2(0.2, 0.01),
  vec2(-0.17, 0),
  vec2(0.5, 0.02),
  vec2(0.01, -0.26),
  vec2(-0.33, -0.25),
  vec2(0.35, -0.27),
]

pub data Stone { at: Vec2, radius: F32, angle: F32, color: Rgb, opacity: F32 }

pub fn Fall.stones(self) -> List<Stone> {
  var all = List<Stone>()
  for step, at in @way {
    if layout.is_on_track(at) { continue }
    for number in 0..heap.size { all.push(stone(at, number, @age_at(step))) }
  }

  all.filter(one => one.opacity > 0)
}

// It falls faster and faster, hops once, and stops turning as it comes to rest.
fn stone(at: Cell, number: Int, age: F32) -> Stone {
  seed = ((at.x * layout.depth + at.y) * heap.size + number) * 3
  (size, spin, tone) = (random(seed), random(seed + 1) - 0.5, random(seed + 2))
  rest = heap[number] + vec2(spin * 0.14, (tone - 0.5) * 0.08)
  time = age - F32(number) * 0.085 - tone * 0.1
  (drop, hop) = (saturate(time / 0.3), saturate((time - 0.3) / 0.24))
  height = (rest.y + 0.6) * (1 - drop * drop + hop * (1 - hop) * 0.8)
  Stone {
    at: center_of(at) + rest - vec2(spin * 0.4 * (1 - hop), height),
    radius: (0.15 + size * 0.08) * smoothstep(-0.1, 0.12, time),
    angle: spin * (9 + drop * 4 + hop * 2),
    color: rgb(0.36, 0.21, 0.1).mix(rgb(0.22, 0.165, 0.125), tone),
    opacity: smoothstep(-0.1, 0, time) * smoothstep(seconds_to_settle, 1.55, age),
  }
}

pub Stone is Painted {
  fn quad(self) -> Quad { Quad.square(@at, 0.35) }

  fn color_at(self, at: Vec2, now: Conditions) -> Rgba {
    offset = (at - @at) / max(@radius, 0.001)
    face = offset.rotate(direction(@angle))
    edge = max(
      box(face, Vec2.zero(), vec2(1.05, 0.82), 0.25),
      box(face.rotate(direction(0.6)), Vec2.zero(), vec2(1.1, 0.95), 0.1),
    ) * @radius
    facet = if face.x + face.y * 1.7 > 0.2 { F32(0.8) } else { F32(1.05) }
    shade = (0.9 + offset.dot(vec2(-0.25, -0.42))) * facet * (0.85 + noise(face * 2.5) * 0.3)

    var paint = Paint { softness: now.pixel }
    paint.add(edge - 0.012, @color * 0.15)
    paint.add(edge + 0.015, @color * shade)
    paint.color * @opacity
  }
}

// ## Dust

pub data Dust { at: Vec2, radius: F32, opacity: F32 }

// A cloud rises from each cell, and a larger one is blown along the way that each door faces.
pub fn Fall.dust(self) -> List<Dust> {
  List
    .filled_by(@way.size, step => {
      (at, share) = (center_of(@way[step]), saturate((@age_at(step) - 0.25) / 2))
      if not layout.is_on_track(@way[step]) {
        return Dust {
          at: at + vec2(0, 0.25 - share * 0.7),
          radius: 0.6 + share * 0.7,
          opacity: swell(share) * 0.16,
        }
      }

      mouth = center_of(@way[if step == 0 { 1 } else { step - 1 }])
      Dust {
        at: mouth.mix(at, 0.4 + share.sqrt()),
        radius: 0.5 + share.sqrt() * 1.5,
        opacity: swell(share) * 0.5,
      }
    })
    .filter(one => one.opacity > 0)
}

pub Dust is Painted {
  fn quad(self) -> Quad { Quad.square(@at, @radius) }

  fn color_at(self, at: Vec2, _now: Conditions) -> Rgba {
    billow = noise((at - @at * 0.7) * 2.6) * 0.65 + noise(at * 6 - @at * 3) * 0.35
    cover = smoothstep(1, 0.1, (at - @at).length() / @radius + (1 - billow) * 0.45)
    rgb(0.62, 0.46, 0.28).opaque() * (cover * @opacity)
  }
}

test "rubble starts far from the doors, fills each cell, and has gone when the fall is over" {
  (length, first_to_go) = each((9, 22.0), (17, 21.5))
  var fall = Fall { way: List.filled_by(length + 1, step => Cell(13 + step, 8)) }
  expect fall.stones().all(one => (F64(one.at.x) - first_to_go).abs() < 1.2)

  var heaped = Set<Int>()
  while not fall.is_over() {
    for one in fall.stones() {
      if one.at.y > 8.1 { heaped.add(one.at.x.round().to_int_clamped(0, 99)) }
    }

    fall.seconds += 0.05
  }

  expect fall.way.all(at => layout.is_on_track(at) or heaped.has(at.x))
  expect fall.stones().is_empty() and fall.dust().is_empty() and fall.seconds < 4.0
  for step in 0..fall.way.size { expect fall.openness(step) == 0 }
}
