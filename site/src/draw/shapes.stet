// Everything is cut out by its distance from the pixel, which is negative inside a shape. The unit
// is one cell, and a cell's center is at whole numbers.
import shading { Rgb, Rgba, Vec2, floor, noise, saturate, transparent, vec2 }
import ../rules/cell { Cell }

// The top of the meadow.
pub const ground: F32 = -0.5

pub fn center_of(at: Cell) -> Vec2 { vec2(F32(at.x), F32(at.y)) }

pub fn disc(at: Vec2, center: Vec2, radius: F32) -> F32 { (at - center).length() - radius }

// `half` is half of its width and height.
pub fn box(at: Vec2, center: Vec2, half: Vec2, rounding: F32 = 0) -> F32 {
  outside = (at - center).abs() - half + rounding
  outside.max(Vec2.zero()).length() + min(max(outside.x, outside.y), 0) - rounding
}

pub fn stroke(at: Vec2, from: Vec2, to: Vec2, radius: F32) -> F32 {
  along = saturate((at - from).dot(to - from) / max((to - from).length_squared(), 1e-6))
  disc(at, from.mix(to, along), radius)
}

// A number from 0 to 1 that's the same all over one square of the grid.
pub fn random_at(at: Vec2) -> F32 { noise(at.map(floor)) }

// One pixel of a picture that's built up in layers. `color` is premultiplied, and edges are
// smoothed over the distance `softness`.
pub data Paint { softness: F32, color: Rgba = transparent }

pub fn Paint.add(edit self, distance: F32, color: Rgb, opacity: F32 = 1) {
  @color = @color.mix(color.opaque(), coverage(distance, @softness) * opacity)
}

pub fn coverage(distance: F32, softness: F32) -> F32 { saturate(0.5 - distance / softness) }
