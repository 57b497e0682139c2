// The shape of the cave. It's drawn to a texture, from which the rock's shader learns how far each
// pixel is from the middle of a gallery (red), the track (green) and a ramp (blue).
import shading { Quad, Rgb, Rgba, Vec2, rgb, saturate }
import ../rules/cell { Cell }
import ../rules/layout
import ../work/cave { Cave }
import ./carving
import ./rubble { Fall }
import ./shapes { center_of, stroke }

const gallery = rgb(1, 0, 0)
const track = rgb(0, 1, 0)
const ramp = rgb(0, 0, 1)

pub data Passage { from: Vec2, to: Vec2, channel: Rgb }

// Distances stop at one cell.
pub data Distances { gallery: F32, track: F32, ramp: F32 }

pub fn Distances.new(texel: Rgba) -> Distances {
  Distances { gallery: 1 - texel.r, track: 1 - texel.g, ramp: 1 - texel.b }
}

// It's negative in the open.
pub fn Distances.to_wall(self) -> F32 { min(min(@gallery - 0.43, @ramp - 0.42), @track - 0.52) }

pub fn all(cave: Cave, phase: F32, falls: [Fall]) -> List<Passage> {
  (south_west, south_east) = (Cell(layout.west, layout.bottom), Cell(layout.east, layout.bottom))
  along([layout.intake, south_west, south_east, layout.outlet, layout.intake], track)
    + along([layout.intake, layout.intake.shifted(0, -3)], ramp)
    + along([layout.outlet, layout.outlet.shifted(0, -3)], ramp)
    + layout.bays.flat_map(bay => along([bay, bay.shifted(0, 1)], gallery))
    + cave.tunnels().lanes.flat_map(lane => along([lane.door] + lane.cells, gallery))
    + carving.bits(cave.drills, phase)
      .map(bit => Passage { from: bit.from, to: bit.at, channel: gallery })
    + falls.flat_map(one => closing(one))
}

// A fainter passage is drawn narrower.
fn closing(fall: Fall) -> List<Passage> {
  var steps = along(fall.way, gallery)
  for step, edit one in steps { one.channel = gallery * fall.openness(step) }

  steps
}

fn along(cells: [Cell], channel: Rgb) -> List<Passage> {
  List.filled_by(cells.size - 1, i => Passage {
    from: center_of(cells[i]),
    to: center_of(cells[i + 1]),
    channel,
  })
}

pub fn Passage.quad(self) -> Quad { Quad.stroke(@from, @to, 1) }

pub fn Passage.color_at(self, at: Vec2) -> Rgba {
  (@channel * saturate(-stroke(at, @from, @to, 1))).opaque()
}
