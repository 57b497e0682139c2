// The light that wheels and lamps cast on the rock.
import shading { Quad, Rgb, Rgba, Vec2, saturate }

pub data Glow { at: Vec2, reach: F32, color: Rgb }

pub fn Glow.quad(self) -> Quad { Quad.square(@at, @reach) }

pub fn Glow.color_at(self, at: Vec2) -> Rgba {
  @color.with_alpha(saturate(1 - (at - @at).length_squared() / (@reach * @reach)).powi(5))
}
