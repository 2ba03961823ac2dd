// Draws one frame, from far to near.
import browser
import gpu
import graphics { Frame, RenderPass }
import shading { black }
import ../rules/world { World }
import ./air { Air }
import ./figures
import ./ground { Maps }
import ./lens { Lens }
import ./motes
import ./pterosaurs
import ./rings { Ring }
import ./sky

// The rings that are `pointed_out` lie on the ground, and nothing hides those that are `overhead`.
pub fn draw(
  canvas: HTMLCanvasElement,
  lens: Lens,
  world: World,
  air: Air,
  maps: Maps,
  pointed_out: [Ring],
  overhead: [Ring],
) {
  ripples = world.animals.filter_map(animal => rings.ripple_of(animal, world.tick, air))
  Frame.new(canvas).render_to_screen(black, (edit pass) => {
    pass.camera = lens.camera()
    draw_backdrop(edit pass, maps, air)
    draw_rings(edit pass, ripples + pointed_out, air)
    draw_figures(edit pass, world, air)
    draw_motes(edit pass, world, air)
    draw_rings(edit pass, overhead, air)
  })
}

fn draw_backdrop(edit pass: RenderPass, maps: Maps, air: Air) {
  pass.fill(pixel => {
    at = pixel.position_2d()
    if at.y < 0 { sky.color_at(at, air) } else { ground.color_at(at, maps, air) }
  })

  flock = gpu.Buffer.of(pterosaurs.flock(air))
  pass.draw_quads(
    flock,
    :premultiplied,
    one => one.quad(),
    (pixel, one) => one.color_at(pixel.uv, air),
  )
}

fn draw_rings(edit pass: RenderPass, all: [Ring], air: Air) {
  pass.draw_quads(
    gpu.Buffer.of(all),
    :alpha,
    ring => ring.quad(),
    (pixel, ring) => ring.color_at(pixel.position_2d(), air),
  )
}

fn draw_figures(edit pass: RenderPass, world: World, air: Air) {
  standing = gpu.Buffer.of(figures.standing_in(world, air))
  pass.draw_quads(standing, :alpha, one => one.shadow(air), (pixel, _) => figures.shade(pixel.uv))
  pass.draw_quads(
    standing,
    :premultiplied,
    one => one.quad(),
    (pixel, one) => one.color_at(pixel.position_2d(), air),
  )
}

fn draw_motes(edit pass: RenderPass, world: World, air: Air) {
  adrift = gpu.Buffer.of(motes.adrift(world.animals, air))
  pass.draw_quads(
    adrift,
    :alpha,
    mote => mote.quad(),
    (pixel, mote) => mote.color_at(pixel.position_2d()),
  )
}
