// How a gallery looks when it's marked to be filled in, or pointed at with Fill in on.
import shading { Quad, Rgba, Vec2, abs, fract, rgb, srgb, transparent }
import ../rules/cell { Cell }
import ../rules/tunnels { Tunnels }
import ./figure { Painted }
import ./shapes { Paint, center_of, stroke }
import ./sky { Conditions }

// The legend in style.css has these colors too.
const violet = srgb(0xc9a0ff)
const crimson = srgb(0xff3d6e)

pub type Look = waiting | closed | outlined

// One cell of a gallery, between its neighbors. At either end, it's its own neighbor.
pub data Piece { before: Vec2, at: Vec2, after: Vec2, look: Look }

pub fn pieces(galleries: Tunnels, outlined: Cell?) -> List<Piece> {
  var found = List<Piece>()
  for number, lane in galleries.lanes {
    if not galleries.is_first_lane(number) { continue }
    if lane.is_marked() {
      found += along(lane.cells, if galleries.is_closed(lane) { :closed } else { :waiting })
    }

    if outlined is some(at) and lane.cells.has(at) { found += along(lane.cells, :outlined) }
  }

  found
}

fn along(cells: [Cell], look: Look) -> List<Piece> {
  List.filled_by(cells.size, depth => Piece {
    before: center_of(cells[max(Int(depth) - 1, 0)]),
    at: center_of(cells[depth]),
    after: center_of(cells[min(depth + 1, cells.size - 1)]),
    look,
  })
}

pub Piece is Painted {
  fn quad(self) -> Quad { Quad.square(@at, 0.7) }

  fn color_at(self, at: Vec2, now: Conditions) -> Rgba {
    // Where two pieces overlap, the nearer one paints.
    if min((at - @before).length(), (at - @after).length()) < (at - @at).length() - 1e-4 {
      return transparent
    }

    out = min(stroke(at, @before, @at, 0), stroke(at, @at, @after, 0))
    stripe = (abs(fract((at.x + at.y) * 2) - 0.5) - 0.27) / 2
    var paint = Paint { softness: now.pixel }
    match @look {
      :waiting => {
        paint.add(out - 0.43, violet, 0.04)
        paint.add(max(abs(out - 0.45) - 0.05, stripe), violet)
      }
      :closed => {
        paint.add(max(out - 0.43, stripe + 0.04), crimson, 0.22)
        paint.add(abs(out - 0.45) - 0.05, crimson)
      }
      :outlined => paint.add(abs(out - 0.57) - 0.045, rgb(1, 1, 1))
    }

    paint.color
  }
}
