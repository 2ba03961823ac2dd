// Draws one frame, from far to near.
import browser
import gpu
import graphics { Frame }
import shading { black }
import ./air { Air }
import ./figures { Figure }
import ./ground { Maps }
import ./lens { Lens }
import ./rings { Ring }
import ./sky

pub fn draw(
  canvas: HTMLCanvasElement,
  lens: Lens,
  air: Air,
  maps: Maps,
  standing: [Figure],
  rings: [Ring],
) {
  cast = gpu.Buffer.of(standing)
  Frame.new(canvas).render_to_screen(black, (edit pass) => {
    pass.camera = lens.camera()
    pass.fill(pixel => {
      at = pixel.position_2d()
      if at.y < 0 { sky.color_at(at, air) } else { ground.color_at(at, maps, air) }
    })

    pass.draw_quads(
      cast,
      :alpha,
      figure => figure.shadow(air),
      (pixel, _) => figures.shade(pixel.uv),
    )
    pass.draw_quads(
      gpu.Buffer.of(rings),
      :alpha,
      ring => ring.quad(),
      (pixel, ring) => ring.color_at(pixel.position_2d(), air),
    )
    pass.draw_quads(
      cast,
      :premultiplied,
      figure => figure.quad(),
      (pixel, figure) => figure.color_at(pixel.position_2d(), air),
    )
  })
}
