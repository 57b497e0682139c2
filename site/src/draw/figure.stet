// Anything that's painted on a quad of its own, over the land.
import gpu
import graphics { RenderPass }
import shading { Quad, Rgba, Vec2 }
import ./sky { Conditions }

// Its colors are premultiplied.
pub trait Painted {
  quad(self) -> Quad
  color_at(self, at: Vec2, now: Conditions) -> Rgba
}

pub fn draw<T: Painted + Plain>(edit pass: RenderPass, figures: [T], now: Conditions) {
  pass.draw_quads(
    gpu.Buffer.of(figures),
    :premultiplied,
    one => one.quad(),
    (pixel, one) => one.color_at(pixel.position_2d(), now),
  )
}
