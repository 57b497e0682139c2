// Draws one frame, from the back to the front.
import browser
import gpu
import graphics { Frame, Texture }
import shading { Camera2d, black, transparent }
import ../work/cave { Cave }
import ./glow { Glow }
import ./passages { Distances }
import ./rock
import ./shapes { ground }
import ./shuttles
import ./sky { Conditions }
import ./village
import ./wheels

// `phase` is how much of the present tick has passed.
pub fn draw(canvas: HTMLCanvasElement, world: Cave, phase: F32, camera: Camera2d) {
  var frame = Frame.new(canvas)
  now = Conditions(F64(world.stock.now) + phase, camera.size.y / F32(frame.height))
  cheeses = wheels.figures(world.stock, phase, now)
  carriers = shuttles.figures(world.crew, phase, now)
  hollows = draw_hollows(edit frame, world, camera)
  light =
    draw_light(edit frame, cheeses.map(one => one.glow()) + carriers.map(one => one.glow()), camera)

  frame.render_to_screen(black, (edit pass) => {
    pass.camera = camera
    pass.fill(pixel => {
      at = pixel.position_2d()
      if at.y < ground { return sky.color_at(at, now) }
      rock.color_at(at, Distances(hollows.sample(pixel.uv)), light.sample(pixel.uv).rgb(), now)
    })

    pass.draw_quads(
      gpu.Buffer.of(carriers),
      :premultiplied,
      one => one.quad(),
      (pixel, one) => one.color_at(pixel.position_2d(), now),
    )

    pass.draw_quads(
      gpu.Buffer.of(cheeses),
      :premultiplied,
      one => one.quad(),
      (pixel, one) => one.color_at(pixel.position_2d(), now),
    )
    pass.draw_quads(
      gpu.Buffer.of(village.props),
      :premultiplied,
      one => one.quad(),
      (pixel, one) => one.color_at(pixel.position_2d(), now),
    )
  })
}

fn draw_hollows(edit frame: Frame, world: Cave, camera: Camera2d) -> Texture {
  frame.render_to_texture(frame.width, frame.height, transparent, (edit pass) => {
    pass.camera = camera
    pass.draw_quads(
      gpu.Buffer.of(passages.all(world.tunnels)),
      :max,
      passage => passage.quad(),
      (pixel, passage) => passage.color_at(pixel.position_2d()),
    )
  })
}

// Light is soft, so a small texture is enough for it.
fn draw_light(edit frame: Frame, glows: [Glow], camera: Camera2d) -> Texture {
  frame.render_to_texture(320, 200, transparent, (edit pass) => {
    pass.camera = camera
    pass.draw_quads(
      gpu.Buffer.of(glows),
      :add,
      one => one.quad(),
      (pixel, one) => one.color_at(pixel.position_2d()),
    )
  })
}
