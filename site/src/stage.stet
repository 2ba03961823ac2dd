// The canvas, and the loop that plays the world and draws it.
import browser
import gpu
import graphics
import shading { vec2, white }
import extra/zoomable/buttons { Buttons }
import ./aim
import ./following
import ./hand
import ./rules/animal { Animal }
import ./rules/grid
import ./scene/air { Air }
import ./scene/ground { Maps }
import ./scene/lens
import ./scene/picture
import ./scene/rings { Ring }
import ./session

var screen: HTMLCanvasElement? = none
var has_gpu: Bool? = none

// A browser may take its GPU away, as after a long sleep, and then have none for a while.
task find_gpu {
  loop {
    @has_gpu = await gpu.start()
    if @has_gpu == true {
      await gpu.lost()
      @has_gpu = none
    }

    await sleep(2s)
  }
}

// Someone who has asked for less motion gets a still picture until they press Play.
task respect_reduced_motion {
  if Window.matches_media("(prefers-reduced-motion: reduce)") { session.pause() }
}

task play {
  run while @has_gpu == true and @screen is some(canvas)

  var maps = Maps.of(session.world), mapped_edition = session.edition
  var last_frame = await Window.next_frame()
  loop {
    now = await Window.next_frame()

    // A hidden tab gets no frames, so the gap is limited.
    seconds = min(now - last_frame, 250.0) / 1000.0
    last_frame = now
    session.advance(seconds)
    if mapped_edition != session.edition {
      (maps, mapped_edition) = (Maps.of(session.world), session.edition)
    }

    show_frame(canvas, maps, seconds)
  }
}

fn show_frame(canvas: HTMLCanvasElement, maps: Maps, seconds: F64) {
  fit_to_the_page(canvas)
  air = session.air_for(F32(canvas.height))
  watched = session.world.animals.first_where(one => one.identity() == session.watched)
  pointed_out = brush_ring(air) + watching_rings(watched, air)
  following.steer(watched, air, canvas, seconds)
  picture.draw(canvas, session.lens, session.world, air, maps, pointed_out, aiming_ring(air))
}

fn fit_to_the_page(canvas: HTMLCanvasElement) {
  graphics.resize_to_display(canvas)
  session.resize(vec2(F32(canvas.client_width), F32(canvas.client_height)))
}

fn brush_ring(air: Air) -> List<Ring> {
  (some(brush), some(point)) = (hand.brush, hand.hovering) else return []
  spot = session.lens.spot_under(point) else return []
  [Ring.reaching(air.place_of(spot), brush.radius, white.with_alpha(0.8), air)]
}

fn watching_rings(watched: Animal?, air: Air) -> List<Ring> {
  if watched is some(animal) { rings.around(animal, air) } else { [] }
}

// The keys have no pointer to show where they are, so even Watch has a ring.
fn aiming_ring(air: Air) -> List<Ring> {
  spot = aim.spot else return []
  [Ring.reaching(air.place_of(spot), hand.brush?.radius else grid.cell_paces, white.opaque(), air)]
}

pub view Stage() {
  <canvas
    role="application"
    tabindex="0"
    aria-label="Dinosaurs between a polar forest on the left and sunlit pasture on the right"
    on.mount={@screen = element}
    class.watching={hand.brush is none}
    on.keydown={aim.press(event)}
    on.keyup={aim.release(event)}
    on.blur={
      aim.hide()
      aim.let_go()
    }
    on.pointerdown={
      aim.hide()
      hand.press(event)
    }
    on.pointermove={
      aim.hide()
      hand.move(event)
    }
    on.pointerup={hand.lift(event)}
    on.pointercancel={hand.cancel(event)}
    on.pointerleave={hand.leave()}
    on.wheel={hand.turn_wheel(event)}
  ></canvas>
  <Buttons
    can_zoom_in={session.lens.zoom < lens.most_zoom}
    can_zoom_out={session.lens.zoom > session.lens.least_zoom()}
    on.zoom={session.zoom_by(value)}
  />
  if @has_gpu == false {
    <p class="notice" role="alert">"This page needs a browser with WebGPU."</p>
  }
}
