// When the view follows the watched animal, and what's in its way. scene/sight.stet works out where
// the view then goes.
import browser
import shading { Vec2, vec2 }
import ./aim
import ./hand
import ./rules/animal { Animal, Identity }
import ./scene/air { Air }
import ./scene/rings
import ./scene/sight { Box, Covers, Subject }
import ./session

// The animal that the view followed in the last frame, and where its foot was.
var followed: (Identity, Vec2)? = none

// Call this in every frame, even with no animal, or a stride could span several.
pub fn steer(watched: Animal?, air: Air, canvas: HTMLCanvasElement, seconds: F64) {
  last_frame = @followed.take()
  animal = watched else return
  if not is_free_to_follow() { return }

  (who, foot) = (animal.identity(), air.foot_of(animal))
  stride = if last_frame is some((same, was)) and same == who { foot - was } else { Vec2.zero() }
  subject = Subject { foot, extent: rings.extent_of(animal), stride }
  session.keep_in_view(subject, covers_of(canvas), seconds)
  @followed = (who, foot)
}

// The pointer and the keys move the view themselves. And a past that's being lived again mustn't
// drag it off to where the animal was then.
fn is_free_to_follow() -> Bool {
  not hand.is_down and aim.spot is none and session.world.tick == session.player.target()
}

// The styles decide where the panels and the controls are, so they're measured.
fn covers_of(canvas: HTMLCanvasElement) -> Covers {
  Covers {
    solid: boxes_over(canvas, ".panels > *, .winter, .stage button:not(.panels *, .winter *)"),
    words: boxes_over(canvas, ".caption, .trouble"),
  }
}

fn boxes_over(canvas: HTMLCanvasElement, selector: Str) -> List<Box> {
  origin = canvas.get_bounding_client_rect()
  document.query_selector_all(selector).map(element => {
    rect = element.get_bounding_client_rect()
    low = vec2(F32(rect.left - origin.left), F32(rect.top - origin.top))
    Box { low, high: low + vec2(F32(rect.width), F32(rect.height)) }
  })
}
