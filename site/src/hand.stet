// What the pointer does on the canvas: it paints with a brush, or else picks an animal and moves
// the view.
import shading { Vec2, vec2 }
import extra/gestures { Pointers }
import ./rules/land { Brush, Dab }
import ./session
import ./stroke { Stroke }

// With no brush, the hand only watches.
pub var brush: Brush? = Brush.ferns

// Where the pointer is on the canvas, if it's a mouse or a pen.
pub var hovering: Vec2? = none

var pointers = Pointers.new()
var stroke = Stroke.new(Vec2.zero())

// The id of the pointer that's drawing the stroke. A gesture that has had a second finger never
// paints, even after that finger lifts.
var painter: Int? = none

pub live is_pressing = @painter is not none

pub fn pick_up(chosen: Brush?) { @brush = chosen }

fn point_of(event: PointerEvent) -> Vec2 { vec2(F32(event.x), F32(event.y)) }

fn paces_of(event: PointerEvent) -> Vec2 { session.lens.paces_under(point_of(event)) }

// A finger may be the first of a pinch, so it doesn't paint until it moves or lifts.
pub fn press(event: PointerEvent) {
  session.end_stroke()
  @pointers.press(event)
  @painter = if event.button == 0 and @pointers.count() == 1 { event.id } else { none }
  @stroke = Stroke.new(paces_of(event))
  if @painter == event.id and not event.touch { paint() }
}

pub fn move(event: PointerEvent) {
  @hovering = if event.touch { none } else { point_of(event) }
  motion = @pointers.move(event)
  if motion is some(moved) and (@brush is none or @painter is none) { session.move_lens(moved) }
  if @painter != event.id { return }
  @stroke.drag_to(paces_of(event))
  if motion is not none or not event.touch { paint() }
}

pub fn lift(event: PointerEvent) {
  is_tap = @pointers.lift(event)
  if @painter == event.id {
    @painter = none
    @stroke.lift_at(paces_of(event), is_tap and event.touch)
    paint()
    session.end_stroke()
  }

  if is_tap and @brush is none { session.watch_at(session.lens.under(point_of(event))) }
}

// While the viewer drags the view, it doesn't follow an animal.
pub live is_down = @pointers.count() > 0

pub fn cancel(event: PointerEvent) {
  @pointers.cancel(event)
  if @painter != event.id { return }
  @painter = none
  session.end_stroke()
}

pub fn leave() { @hovering = none }

pub fn turn_wheel(event: PointerEvent) {
  event.prevent_default()
  session.move_lens(gestures.wheel(event, always_zooms: true))
}

// With no brush the dabs are dropped, so that one picked up in mid-drag starts from there.
fn paint() {
  spots = @stroke.take_dabs()
  held = @brush else return
  for at in spots { session.paint(Dab { brush: held, at }) }
}
