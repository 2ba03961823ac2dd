// What the pointer does on the canvas: it paints with a brush, or else picks an animal and moves
// the view.
import shading { Vec2, vec2 }
import extra/gestures { Pointers }
import ./portrait
import ./rules/grid { Spot }
import ./rules/land { Brush, Dab }
import ./session
import ./stroke

// With no brush, the hand only watches.
pub var brush: Brush? = Brush.ferns

// Where the pointer is on the canvas, if it's a mouse or a pen.
pub var hovering: Vec2? = none

var pointers = Pointers.new()
var last_dab: Spot? = none

// A gesture that has had a second finger never paints, even after that finger lifts.
var may_paint = false

pub fn pick_up(chosen: Brush?) { @brush = chosen }

fn point_of(event: PointerEvent) -> Vec2 { vec2(F32(event.x), F32(event.y)) }

// A finger may be the first of a pinch, so it doesn't paint until it moves or lifts.
pub fn press(event: PointerEvent) {
  @pointers.press(event)
  (@last_dab, @may_paint) = (none, event.button == 0 and @pointers.count() == 1)
  if @may_paint and not event.touch { paint_to(point_of(event)) }
}

pub fn move(event: PointerEvent) {
  @hovering = if event.touch { none } else { point_of(event) }
  motion = @pointers.move(event) else return
  if @brush is none or not @may_paint { return session.move_lens(motion) }
  if @last_dab is none {
    paint_to(point_of(event) - vec2(F32(motion.dx), F32(motion.dy)))
  }

  paint_to(point_of(event))
}

pub fn lift(event: PointerEvent) {
  if not @pointers.lift(event) { return }
  if @brush is none {
    spot = session.lens.spot_under(point_of(event)) else return session.watch(none)
    session.watch(portrait.animal_near(spot, session.world.animals))
  } else if event.touch {
    paint_to(point_of(event))
  }
}

// While the viewer drags the view, it doesn't follow an animal.
pub live is_down = @pointers.count() > 0

pub fn cancel(event: PointerEvent) { @pointers.cancel(event) }

pub fn leave() { @hovering = none }

pub fn turn_wheel(event: PointerEvent) {
  event.prevent_default()
  session.move_lens(gestures.wheel(event, always_zooms: true))
}

fn paint_to(point: Vec2) {
  held = @brush else return
  spot = session.lens.spot_under(point) else {
    @last_dab = none
    return
  }

  spots: List<Spot> = if @last_dab is some(last) { stroke.dabs_between(last, spot) } else { [spot] }
  for at in spots {
    session.paint(Dab { brush: held, at })
    @last_dab = at
  }
}
