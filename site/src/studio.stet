// The sketch that's being worked on, and the picture of it that shows.
import json { Json }
import storage
import extra/undo
import ./drawing
import ./easing
import ./examples { Example }
import ./geometry { Shift, Vec }
import ./leaning
import ./legend { Hue }
import ./moving
import ./scene { Scene }
import ./sketch { Picture, Sketch }
import ./tops { find_tops }

// There's no sketch until the first change, and the café shows in its place.
data Saved { sketch: Sketch? = none }
Saved is Json

live saved = storage.slot("sketch", Saved {}, on.outside_change: take_outside_change())
live current = @saved.value.sketch else Example.cafe.sketch()

// Undo doesn't outlast the visit, so the last sheet that was drawn on and then replaced is saved
// too.
live set_aside = storage.slot("last_sketch", Saved {}, on.outside_change: @history.clear())
pub live last_sketch = @set_aside.value.sketch

// All that a step of undo puts back. Most steps leave the last sketch alone, so they share it.
data Sheets { current: Sketch, last: Frozen<Sketch?> }

live shared_last = Frozen.of(@last_sketch)

fn sheets() -> Sheets { Sheets { current: @current, last: @shared_last } }

var history = undo.History<Sheets>.new(max_steps: 200)

// This goes up whenever the sketch is replaced, so that a gesture on the old one can be dropped.
pub var revision = 0

// This only goes up when strokes come or go, after which a stroke's number may be another's.
pub var numbering = 0

// The revision that the latest move of some strokes made.
var revision_after_move: Int? = none

// The sketch as it would be if the point that's being dragged were let go.
var draft: Sketch? = none

// The strokes that are being dragged, and how far they've come. Only their picture moves until
// they're let go.
var carried: (List<Size>, Shift)? = none

pub var shows_guides = true

pub live scene = Scene.of(@draft else @current)
live in_place = easing.toward(@scene.picture(easing.wobble))

pub live shown = match @carried {
  some((strokes, by)) => moving.shifted(@in_place, strokes, by)
  none => @in_place
}

pub live tops = find_tops(@scene)
pub live entries = legend.entries(@scene.perspective)
pub live can_undo = @history.can_undo()
pub live can_redo = @history.can_redo()
pub live is_dragging_point = @draft is not none
pub live is_leaning = @scene.perspective.is_pinned()

pub fn hue_of(stroke: Size) -> Hue? { @entries.get(try @scene.perspective.family_of(stroke))?.hue }

pub fn toggle_guides() { @shows_guides = not @shows_guides }

task introduce_first_sketch { introduce(@current) }

fn introduce(sketch: Sketch) {
  if sketch.strokes.is_empty() { easing.set_wobble(0) } else { easing.glide() }
}

// Makes a change that can be undone.
fn save_as_step(take sketch: Sketch) {
  if sketch != @current { @history.record(sheets()) }
  save(sketch)
}

fn save(sketch: Sketch) {
  drop_unfinished()
  if not moving.has_same_strokes(@current, sketch) { @numbering += 1 }
  @saved.set(Saved { sketch })
}

fn save_both(step: Sheets) {
  if step.last.value != @last_sketch { @set_aside.set(Saved { sketch: step.last.value }) }
  save(step.current)
}

fn drop_unfinished() {
  easing.stop()
  @draft = none
  put_back()
  @revision += 1
}

// Undo would erase what another tab has drawn.
fn take_outside_change() {
  drop_unfinished()
  @numbering += 1
  @history.clear()
}

pub fn step_back() {
  var step = sheets()
  if @history.undo(edit step) { save_both(step) }
}

pub fn step_forward() {
  var step = sheets()
  if @history.redo(edit step) { save_both(step) }
}

pub fn open(take sketch: Sketch) {
  introduce(sketch)
  if sketch != @current { @history.record(sheets()) }
  last = if is_drawn_by_hand(@current) { Frozen.of(some(@current)) } else { @shared_last }
  save_both(Sheets { current: sketch, last })
}

fn is_drawn_by_hand(sketch: Sketch) -> Bool {
  not sketch.strokes.is_empty() and Example.all.all(it => it.sketch().ink() != sketch.ink())
}

// Makes a change, and eases the strokes to their new places `from` those in a picture.
fn ease_to(take sketch: Sketch, take from: Picture) {
  save_as_step(sketch)
  easing.start(from)
}

pub fn add_trace(trace: [Vec], reach: F64) {
  var picture = copy @shown
  sketch = drawing.add_trace(@scene, edit picture, trace, reach)
  ease_to(sketch, picture)
}

pub fn erase(strokes: [Size]) {
  if strokes.is_empty() { return }
  var picture = copy @shown
  for stroke in reverse strokes.sorted() { _ = picture.remove(stroke) }
  ease_to(drawing.erase(@scene, strokes), picture)
}

// `chosen` is the sketch with a choice made in it, which leaves the ink as it is.
pub fn overrule(take chosen: Sketch) { ease_to(chosen, @shown) }

pub fn carry(selected: [Size], by: Shift) {
  @carried = (moving.with_joined(@current, selected), by)
}

pub fn put_back() { @carried = none }

// A move that `goes_on` from the last, as when a key is held down, shares its step of undo.
pub fn move_strokes(selected: [Size], by: Shift, goes_on: Bool = false) {
  sketch = moving.move(@scene, selected, by)
  if sketch == @current { return }
  picture = moving.shifted(@shown, moving.with_joined(sketch, selected), by)
  if goes_on and @revision_after_move == @revision { save(sketch) } else { save_as_step(sketch) }
  @revision_after_move = @revision
  easing.start(picture)
}

pub fn drag_point(family: Size, to: Vec) {
  // Near "As drawn", the furniture would hardly follow.
  if easing.wobble > 60 { easing.set_wobble(0) }
  easing.stop()
  @draft = leaning.drag_point(@scene, family, to)
}

pub fn finish_point_drag() {
  if @draft is some(draft) { save_as_step(draft) }
}

pub fn cancel_point_drag() { @draft = none }

pub fn reset_points() {
  if @is_leaning { ease_to(leaning.reset_points(@scene), @shown) }
}
