// The canvas, and the loop that plays the world and draws it.
import browser
import gpu
import graphics
import shading { Vec2, vec2, white }
import extra/zoomable/buttons { Buttons }
import ./aim
import ./hand
import ./rules/animal { Identity }
import ./rules/grid
import ./scene/air { Air }
import ./scene/ground { Maps }
import ./scene/lens
import ./scene/picture
import ./scene/rings { Ring }
import ./scene/sight { Box, Covers, Subject }
import ./session

var screen: HTMLCanvasElement? = none
var has_gpu: Bool? = none

// The animal that the view followed in the last frame, and where its foot was.
var followed: (Identity, Vec2)? = none

// A browser may take its GPU away, as after a long sleep, and then have none for a while.
task find_gpu {
  loop {
    @has_gpu = await gpu.start()
    if @has_gpu == true {
      await gpu.lost()
      @has_gpu = none
    }

    await sleep(2s)
  }
}

// Someone who has asked for less motion gets a still picture until they press Play.
task respect_reduced_motion {
  if Window.matches_media("(prefers-reduced-motion: reduce)") { session.pause() }
}

task play {
  run while @has_gpu == true and @screen is some(canvas)

  var maps = Maps.of(session.world), mapped_edition = session.edition
  var last_frame = await Window.next_frame()
  loop {
    now = await Window.next_frame()

    // A hidden tab gets no frames, so the gap is limited.
    seconds = min(now - last_frame, 250.0) / 1000.0
    last_frame = now
    session.advance(seconds)
    if mapped_edition != session.edition {
      (maps, mapped_edition) = (Maps.of(session.world), session.edition)
    }

    show_frame(canvas, maps, seconds)
  }
}

fn show_frame(canvas: HTMLCanvasElement, maps: Maps, seconds: F64) {
  graphics.resize_to_display(canvas)
  session.resize(vec2(F32(canvas.client_width), F32(canvas.client_height)))
  air = session.air_for(F32(canvas.height))
  var pointed_out = brush_ring(air)
  last_followed = @followed.take()
  if session.world.animals.first_where(one => one.identity() == session.watched) is some(watched) {
    pointed_out.append(rings.around(watched, air))

    // A past that's being lived again mustn't drag the view off to where the animal was then.
    if not hand.is_down and aim.spot is none and session.world.tick == session.player.target() {
      (who, foot) = (watched.identity(), air.foot_of(watched))
      stride = if last_followed is some((same, was)) and same == who {
        foot - was
      } else {
        Vec2.zero()
      }

      subject = Subject { foot, extent: rings.extent_of(watched), stride }
      session.keep_in_view(subject, covers_of(canvas), seconds)
      @followed = (who, foot)
    }
  }

  picture.draw(canvas, session.lens, session.world, air, maps, pointed_out, aiming_ring(air))
}

// The styles decide where the panels and the controls are, so they're measured.
fn covers_of(canvas: HTMLCanvasElement) -> Covers {
  Covers {
    solid: boxes_over(canvas, ".panels > *, .winter, .stage button:not(.panels *, .winter *)"),
    words: boxes_over(canvas, ".story, .trouble"),
  }
}

fn boxes_over(canvas: HTMLCanvasElement, selector: Str) -> List<Box> {
  origin = canvas.get_bounding_client_rect()
  document.query_selector_all(selector).map(element => {
    rect = element.get_bounding_client_rect()
    low = vec2(F32(rect.left - origin.left), F32(rect.top - origin.top))
    Box { low, high: low + vec2(F32(rect.width), F32(rect.height)) }
  })
}

fn brush_ring(air: Air) -> List<Ring> {
  (some(brush), some(point)) = (hand.brush, hand.hovering) else return []
  spot = session.lens.spot_under(point) else return []
  [Ring.reaching(air.place_of(spot), brush.radius, white.with_alpha(0.8), air)]
}

// The keys have no pointer to show where they are, so even Watch has a ring.
fn aiming_ring(air: Air) -> List<Ring> {
  spot = aim.spot else return []
  [Ring.reaching(air.place_of(spot), hand.brush?.radius else grid.cell_paces, white.opaque(), air)]
}

pub view Stage() {
  <canvas
    role="application"
    tabindex="0"
    aria-label="Dinosaurs between a polar forest on the left and sunlit pasture on the right"
    on.mount={@screen = element}
    class.watching={hand.brush is none}
    on.keydown={aim.press(event)}
    on.keyup={aim.release(event)}
    on.blur={
      aim.hide()
      aim.let_go()
    }
    on.pointerdown={
      aim.hide()
      hand.press(event)
    }
    on.pointermove={
      aim.hide()
      hand.move(event)
    }
    on.pointerup={hand.lift(event)}
    on.pointercancel={hand.cancel(event)}
    on.pointerleave={hand.leave()}
    on.wheel={hand.turn_wheel(event)}
  ></canvas>
  <Buttons
    can_zoom_in={session.lens.zoom < lens.most_zoom}
    can_zoom_out={session.lens.zoom > session.lens.least_zoom()}
    on.zoom={session.zoom_by(value)}
  />
  if @has_gpu == false {
    <p class="notice" role="alert">"This page needs a browser with WebGPU."</p>
  }
}
