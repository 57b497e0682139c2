// Draws one frame, from the back to the front.
import browser
import gpu
import graphics { Frame, Texture }
import shading { Camera2d, black, transparent }
import ../work/cave { Cave }
import ./passages { Distances }
import ./rock
import ./shapes { ground }
import ./sky { Conditions }

// `phase` is how much of the present tick has passed.
pub fn draw(canvas: HTMLCanvasElement, world: Cave, phase: F32, camera: Camera2d) {
  var frame = Frame.new(canvas)
  now = Conditions(F64(world.stock.now) + phase, camera.size.y / F32(frame.height))
  hollows = draw_hollows(edit frame, world, camera)

  frame.render_to_screen(black, (edit pass) => {
    pass.camera = camera
    pass.fill(pixel => {
      at = pixel.position_2d()
      if at.y < ground { return sky.color_at(at, now) }
      rock.color_at(at, Distances(hollows.sample(pixel.uv)), black, now)
    })
  })
}

fn draw_hollows(edit frame: Frame, world: Cave, camera: Camera2d) -> Texture {
  frame.render_to_texture(frame.width, frame.height, transparent, (edit pass) => {
    pass.camera = camera
    pass.draw_quads(
      gpu.Buffer.of(passages.all(world.tunnels)),
      :max,
      passage => passage.quad(),
      (pixel, passage) => passage.color_at(pixel.position_2d()),
    )
  })
}
