// The canvas, and the loop that plays the world and draws it.
import browser
import gpu
import graphics
import shading { vec2, white }
import ./hand
import ./scene/air { Air }
import ./scene/figures
import ./scene/ground { Maps }
import ./scene/picture
import ./scene/rings { Ring }
import ./session

var screen: HTMLCanvasElement? = none
var has_gpu: Bool? = none

// A browser may take its GPU away, as after a long sleep, and then have none for a while.
task find_gpu {
  loop {
    @has_gpu = await gpu.start()
    if @has_gpu == true {
      await gpu.lost()
      @has_gpu = none
    }

    await sleep(2s)
  }
}

task play {
  run while @has_gpu == true and @screen is some(canvas)

  var maps = Maps.of(session.world), mapped_edition = session.edition
  var last_frame = await Window.next_frame()
  loop {
    now = await Window.next_frame()

    // A hidden tab gets no frames, so the gap is limited.
    session.advance(min(now - last_frame, 250.0) / 1000.0)
    last_frame = now
    if mapped_edition != session.edition {
      (maps, mapped_edition) = (Maps.of(session.world), session.edition)
    }

    graphics.resize_to_display(canvas)
    session.resize(vec2(F32(canvas.client_width), F32(canvas.client_height)))
    air = air_on(canvas)
    standing = figures.standing_in(session.world, F32(session.player.progress()), air)
    picture.draw(canvas, session.lens, air, maps, standing, rings_in(air))
  }
}

fn air_on(canvas: HTMLCanvasElement) -> Air {
  (player, tick) = (session.player, session.world.tick)
  pixel = session.lens.camera().size.y / F32(max(canvas.height, 1))
  weather = player.history.script.weather_at(tick)
  Air.new(tick, F32(player.progress()), weather, F32(player.clock), session.lens, pixel)
}

fn rings_in(air: Air) -> List<Ring> {
  var rings = List<Ring>()
  if hand.brush is some(brush)
      and hand.hovering is some(point)
      and session.lens.spot_under(point) is some(spot) {
    rings.push(Ring.reaching(air.place_of(spot), brush.radius, white.with_alpha(0.8), air))
  }

  rings
}

pub view Stage() {
  <canvas
    role="img"
    aria-label="Dinosaurs between a polar forest on the left and sunlit pasture on the right"
    on.mount={@screen = element}
    class.watching={hand.brush is none}
    on.pointerdown={hand.press(event)}
    on.pointermove={hand.move(event)}
    on.pointerup={hand.lift(event)}
    on.pointercancel={hand.cancel(event)}
    on.pointerleave={hand.leave()}
    on.wheel={hand.turn_wheel(event)}
  ></canvas>
  if @has_gpu == false {
    <p class="notice" role="alert">"This page needs a browser with WebGPU."</p>
  }
}
