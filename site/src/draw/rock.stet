// The hill in section: turf, beds of limestone, and the walls of the cave.
import shading { Rgb, Vec2, abs, exp, floor, fract, noise, rgb, sin, smoothstep, vec2 }
import ../rules/layout
import ./passages { Distances }
import ./shapes { Paint, box, ground, random_at }
import ./sky { Conditions }

// `glow` is the light from the wheels and lamps nearby.
pub fn color_at(at: Vec2, near: Distances, glow: Rgb, now: Conditions) -> Rgb {
  wall = near.to_wall() + (noise(at * 3.3) - 0.5) * 0.06
  ambient = rgb(0.27, 0.2, 0.14).mix(rgb(0.07, 0.075, 0.13), now.night)
  light = ambient * edge_shadow(at) + now.daylight() * exp((ground - at.y) * 0.6) * 0.6 + glow
  lip = smoothstep(0.09, 0, wall) * 0.9

  var paint = Paint { softness: now.pixel, color: (earth(at) * light * (1 + lip)).opaque() }
  turf = at.y - ground - 0.14 - noise(vec2(at.x * 7, 0)) * 0.14
  paint.add(turf, rgb(0.1, 0.2, 0.03) * now.daylight())
  paint.add(wall, back_wall(at, near, wall) * (glow + rgb(0.3, 0.24, 0.2)))
  add_fittings(edit paint, at, near, glow + rgb(0.35, 0.3, 0.25))
  paint.color.rgb()
}

// The rock darkens where it's too far out to be carved.
fn edge_shadow(at: Vec2) -> F32 {
  half = vec2(F32(layout.width), F32(layout.depth)) / 2
  0.3 + 0.7 * smoothstep(2, -1.5, box(at, half - vec2(0.5, 5.5), half + vec2(0, 5), 2))
}

fn earth(at: Vec2) -> Rgb {
  grain = 0.8 + noise(at * 11) * 0.18 + noise(at * 2.3) * 0.22
  soil = rgb(0.13, 0.07, 0.035) * (1 + smoothstep(0.78, 0.82, noise(at * vec2(3.5, 5))) * 0.8)
  soil.mix(limestone(at), smoothstep(0.35, 0.45, at.y + noise(at * 0.9) * 0.7 - 0.35)) * grain
}

// The beds are gently folded, and each is cracked into blocks.
fn limestone(at: Vec2) -> Rgb {
  level = at.y * 0.8
    + sin(at.x * 0.13 + 0.6) * 0.9
    + noise(at * vec2(0.12, 0.45)) * 1.3
    + noise(at * 1.6) * 0.09
  bed = random_at(vec2(0, level))
  run = at.x * (0.2 + bed * 0.2) + floor(level) * 7.3 + noise(at * 1.3) * 0.12
  crack = min(0.5 - abs(fract(level) - 0.5), (0.5 - abs(fract(run) - 0.5)) * 3 + 0.012)
  tint = rgb(0.27, 0.17, 0.1).mix(rgb(0.18, 0.15, 0.135), bed)
  tint * (0.85 + random_at(vec2(run, level)) * 0.25) * (1.1 - fract(level) * 0.25)
    * (0.6 + smoothstep(0, 0.04, crack) * 0.4) * (1 + ammonite(at))
}

// How much a fossil lightens or darkens the stone.
fn ammonite(at: Vec2) -> F32 {
  patch = at / 3.1
  offset = (patch.map(fract) - 0.5) * (5 + random_at(patch + 7) * 3)
  if random_at(patch) < 0.84 { return 0 }

  angle = offset.y.atan2(offset.x)
  winding = max(offset.length(), 0.01).ln() * 1.5 - angle / 6.2832
  if winding > 0 { return 0 }
  sin(fract(winding) * 3.1416) * (1.1 + sin(angle * 24) * 0.25) - 0.45
}

fn back_wall(at: Vec2, near: Distances, wall: F32) -> Rgb {
  stone = rgb(0.045, 0.026, 0.015).mix(rgb(0.075, 0.045, 0.026), smoothstep(0.7, 0.4, near.track))
  stone * (0.25 + smoothstep(0, -0.3, wall) * 0.75) * (0.8 + noise(at * 5) * 0.4)
}

// The track's sleepers and rails, and the cables of the chute and the hoist.
fn add_fittings(edit paint: Paint, at: Vec2, near: Distances, light: Rgb) {
  paint.add(max(abs(near.ramp - 0.3) - 0.015, 0.45 - near.track), rgb(0.3, 0.22, 0.14) * light)

  is_in_shaft = abs(
    abs(at.x - F32(layout.west + layout.east) / 2) - F32(layout.east - layout.west) / 2
  ) < near.track + 0.01
  along = if is_in_shaft { at.y } else { at.x }
  sleeper = max(near.track - 0.33, (abs(fract(along * 2) - 0.5) - 0.13) / 2)
  paint.add(sleeper, rgb(0.17, 0.085, 0.04) * light)
  paint.add(abs(near.track - 0.21) - 0.025, rgb(0.62, 0.45, 0.25) * light)
}
