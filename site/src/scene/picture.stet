// Draws one frame, from far to near.
import browser
import graphics { Frame }
import shading { black }
import ./air { Air }
import ./ground { Maps }
import ./lens { Lens }
import ./sky

pub fn draw(canvas: HTMLCanvasElement, lens: Lens, air: Air, maps: Maps) {
  Frame.new(canvas).render_to_screen(black, (edit pass) => {
    pass.camera = lens.camera()
    pass.fill(pixel => {
      at = pixel.position_2d()
      if at.y < 0 { sky.color_at(at, air) } else { ground.color_at(at, maps, air) }
    })
  })
}
