// The time of day, and all that's behind the meadow.
import math { tau }
import shading { Rgb, Vec2, abs, cos, exp, fract, noise, rgb, saturate, sin, smoothstep, vec2 }
import ../rules/calendar
import ./shapes { Paint, disc, ground, random_at }

// What every shader knows. `days` is the time since the first midnight, `seconds` runs at the same
// pace for things that flicker and drift, and `pixel` is the width of one.
pub data Conditions { days: F32, seconds: F32, pixel: F32, night: F32, dusk: F32, sun: Vec2 }

pub fn Conditions.new(ticks: F64, pixel: F32) -> Conditions {
  days = F32(ticks / F64(calendar.day))

  // The sun rises at half past five and sets at seven.
  angle = (fract(days) - 0.51) * tau
  height = cos(angle) + 0.2
  Conditions {
    days,
    seconds: F32(ticks / F64(calendar.ticks_per_second)),
    pixel,
    night: smoothstep(0.12, -0.25, height),
    dusk: smoothstep(0.85, 0.05, abs(height)),
    sun: vec2(21.5 + sin(angle) * 13, -2.4 - height * 2.7),
  }
}

// The light that falls on things out of doors.
pub fn Conditions.daylight(self) -> Rgb {
  rgb(1, 0.96, 0.86).mix(rgb(1, 0.66, 0.42), @dusk).mix(rgb(0.07, 0.1, 0.2), @night)
}

fn Conditions.haze(self) -> Rgb {
  rgb(0.75, 0.82, 0.8).mix(rgb(1, 0.47, 0.16), @dusk).mix(rgb(0.03, 0.045, 0.1), @night)
}

pub fn color_at(at: Vec2, now: Conditions) -> Rgb {
  zenith = rgb(0.04, 0.2, 0.48)
    .mix(rgb(0.07, 0.09, 0.28), now.dusk)
    .mix(rgb(0.003, 0.006, 0.022), now.night)
  var paint = Paint {
    softness: now.pixel,
    color: zenith.mix(now.haze(), saturate(exp((at.y + 2) * 0.6))).opaque(),
  }

  add_heavens(edit paint, at, now)
  add_clouds(edit paint, at, now)
  add_mountains(edit paint, at, now)
  add_foothills(edit paint, at, now)
  paint.color.rgb()
}

fn add_heavens(edit paint: Paint, at: Vec2, now: Conditions) {
  patch = at * 1.7
  star = vec2(random_at(patch), random_at(patch + 50)) * 0.8 + 0.1
  twinkle = random_at(patch + 90).powi(8) * (0.75 + 0.25 * sin(now.seconds * 2 + star.x * 90))
  paint.add(disc(patch.map(fract), star, 0.055) / 1.7, rgb(1, 0.95, 0.85), twinkle * now.night)

  moon = vec2(43 - now.sun.x, -6.6 - now.sun.y * 0.9)
  crescent = max(disc(at, moon + vec2(0, 1), 0.5), -disc(at, moon + vec2(0.24, 0.88), 0.44))
  paint.add(crescent, rgb(1, 0.9, 0.6), now.night)

  glare = exp(-(at - now.sun).length() * 0.7) * (1 - now.night)
  paint.add(-1, rgb(1.3, 0.95, 0.5), glare)
  paint.add(disc(at, now.sun, 0.55), rgb(2, 1.7, 1), 1 - now.night)
}

fn add_clouds(edit paint: Paint, at: Vec2, now: Conditions) {
  drifted = vec2(at.x * 0.16 - now.seconds * 0.012, at.y * 0.9)
  thickness = noise(drifted) * 0.7 + noise(drifted * 3.1) * 0.3
  paint.add(-1, now.daylight() * 0.6 + now.haze() * 0.4, smoothstep(0.56, 0.8, thickness) * 0.4)
}

fn add_mountains(edit paint: Paint, at: Vec2, now: Conditions) {
  crest = ground
    - 1.5
    - zigzag(at.x * 0.083 + 0.1) * 1.5
    - zigzag(at.x * 0.21) * 0.8
    - zigzag(at.x * 0.67) * 0.2
  crags = noise(vec2(at.x * 1.5 + at.y, at.y * 2))
  is_sunny =
    smoothstep(0.48, 0.52, zigzag(at.x * 0.21 + 0.25 + (crags - 0.5) * 0.15 * (at.y - crest)))
  snow = smoothstep(-3.45, -3.52, at.y + crags * 0.5 - 0.25)
  stone = rgb(0.07, 0.13, 0.3).mix(rgb(0.9, 0.88, 0.9), snow) * (0.72 + is_sunny * 0.28)
  paint.add(
    crest - at.y,
    (stone * now.daylight()).mix(now.haze(), 0.15 + smoothstep(-3.5, -1, at.y) * 0.5),
  )
}

fn add_foothills(edit paint: Paint, at: Vec2, now: Conditions) {
  slope = ground - 1.1 - sin(at.x * 0.23 + 1) * 0.3
  wooded = smoothstep(0.3, 0.6, noise(vec2(at.x * 0.25, 3)))
  firs = zigzag(at.x * 3) * (0.3 + random_at(vec2(at.x * 3, 0)) * 0.45) * wooded
  paint.add(
    (slope - firs - at.y) * 0.5,
    (rgb(0.025, 0.085, 0.055) * now.daylight()).mix(now.haze(), 0.12),
  )

  pasture = ground - 0.65 - sin(at.x * 0.31 + 4) * 0.2
  paint.add(
    pasture - at.y,
    rgb(0.24, 0.33, 0.07).mix(rgb(0.12, 0.21, 0.04), saturate(at.y - pasture)) * now.daylight(),
  )
}

// Rises from 0 to 1 and falls again, between one whole number and the next.
fn zigzag(x: F32) -> F32 { 1 - abs(fract(x) * 2 - 1) }
