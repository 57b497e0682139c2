// Draws one frame, from the back to the front.
import browser
import gpu
import graphics { Frame, RenderPass, Texture }
import shading { Camera2d, black, transparent }
import ../rules/cell { Cell }
import ../work/cave { Cave }
import ./carving
import ./figure
import ./glow { Glow }
import ./markings
import ./passages { Distances, Passage }
import ./rock
import ./rubble { Fall }
import ./shapes { ground }
import ./shuttles
import ./sky { Conditions }
import ./van
import ./village
import ./wheels

// What's drawn to show where the hand points.
pub data Highlights {
  route: [Cell],    // It's chalked on the rock.
  ringed: Cell?,    // The wheel that's drawn here gets a ring.
  outlined: Cell?,  // The gallery that has this cell gets an outline.
  cursor: Cell?,    // The keys point here.
}

// `phase` is how much of the present tick has passed.
pub fn draw(
  canvas: HTMLCanvasElement,
  cave: Cave,
  phase: F32,
  falls: [Fall],
  camera: Camera2d,
  highlights: Highlights,
) {
  var frame = Frame.new(canvas)
  now = Conditions(F64(cave.stock.now) + phase, camera.size.y / F32(frame.height))
  vans = van.figures(cave.van, phase)
  cheeses = wheels.figures(cave, phase, now, highlights.ringed)
    + vans.flat_map(one => one.cargo(cave.van, cave.stock.now))
  carriers = shuttles.figures(cave.crew, phase, now)
  bits = carving.bits(cave.drills, phase)
  routes = cave.drills.map(one => one.route) + [highlights.route]
  glows = cheeses.map(one => one.glow())
    + carriers.map(one => one.glow())
    + bits.map(one => one.glow())
    + falls.flat_map(one => one.glows())

  hollows = draw_hollows(edit frame, passages.all(cave, phase, falls), camera)
  light = draw_light(edit frame, glows, camera)
  frame.render_to_screen(black, (edit pass) => {
    pass.camera = camera
    draw_land(edit pass, hollows, light, now)
    figure.draw(edit pass, falls.flat_map(one => one.stones()), now)
    figure.draw(edit pass, markings.pieces(cave.tunnels(), highlights.outlined), now)
    figure.draw(edit pass, routes.flat_map(one => carving.chalk(one, cave.tunnels())), now)
    figure.draw(edit pass, bits, now)
    figure.draw(edit pass, carriers, now)
    figure.draw(edit pass, cheeses, now)
    figure.draw(edit pass, falls.flat_map(one => one.dust()), now)
    figure.draw(edit pass, village.props, now)
    figure.draw(edit pass, vans, now)
    figure.draw(edit pass, carving.cursor(highlights.cursor), now)
  })
}

fn draw_land(edit pass: RenderPass, hollows: Texture, light: Texture, now: Conditions) {
  pass.fill(pixel => {
    at = pixel.position_2d()
    if at.y < ground { return sky.color_at(at, now) }
    rock.color_at(at, Distances(hollows.sample(pixel.uv)), light.sample(pixel.uv).rgb(), now)
  })
}

fn draw_hollows(edit frame: Frame, all: [Passage], camera: Camera2d) -> Texture {
  frame.render_to_texture(frame.width, frame.height, transparent, (edit pass) => {
    pass.camera = camera
    pass.draw_quads(
      gpu.Buffer.of(all),
      :max,
      one => one.quad(),
      (pixel, one) => one.color_at(pixel.position_2d()),
    )
  })
}

// Light is soft, so a small texture is enough for it.
fn draw_light(edit frame: Frame, glows: [Glow], camera: Camera2d) -> Texture {
  frame.render_to_texture(320, 200, transparent, (edit pass) => {
    pass.camera = camera
    pass.draw_quads(
      gpu.Buffer.of(glows),
      :add,
      one => one.quad(),
      (pixel, one) => one.color_at(pixel.position_2d()),
    )
  })
}
