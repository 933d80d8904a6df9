// The page's two animations: strokes easing to new places, and the slider's opening glide.
import ./scene { Wobble, blend }
import ./sketch { Picture }

const ease_time = 420.0
const glide_time = 1500.0

// `progress` runs from 0 to 1.
data Ease { from: Picture, progress: F64 = 0.0 }

var ease: Ease? = none
pub var wobble: Wobble = 0

// Nothing moves under a pen that's down, so that its stroke lands where it was aimed.
var is_paused = false

pub fn set_paused(is_paused: Bool) { @is_paused = is_paused }

pub fn set_wobble(amount: Wobble) {
  glide.stop()
  @wobble = amount
}

// What to show just now, on the way to `target`.
pub fn toward(take target: Picture) -> Picture {
  if @ease is some(ease) and ease.from.map(dots => dots.size) == target.map(dots => dots.size) {
    return blend(ease.from, target, smooth(ease.progress))
  }

  target
}

// `from` has to be a picture of the sketch that will be shown next.
pub fn start(take from: Picture) {
  @ease = if prefers_stillness() { none } else { Ease { from } }
}

pub fn stop() { @ease = none }

task advance {
  run while @ease is not none

  var last = await Window.next_frame()
  loop {
    step = await time_since(edit last)
    if edit @ease is some(ease) { ease.progress += step / ease_time }
    if (@ease?.progress else 1.0) >= 1.0 { return stop() }
  }
}

// Shows the sketch as it was drawn for a moment, and then slides the wobble away.
pub action glide() {
  restart if running

  if prefers_stillness() { return set_wobble(0) }
  @wobble = 100
  await sleep(800ms)
  var last = await Window.next_frame(), progress = 0.0
  while progress < 1.0 {
    progress += (await time_since(edit last)) / glide_time
    @wobble = (100.0 - 100.0 * smooth(progress)).round().to_int_clamped(0, 100)
  }
}

// Waits for the next frame, and gives the milliseconds of animation since the last.
fn time_since(edit last: F64) -> F64 {
  now = await Window.next_frame()
  step = min(now - last, 100.0)
  last = now
  if @is_paused { 0.0 } else { step }
}

fn smooth(progress: F64) -> F64 {
  t = progress.clamp(0.0, 1.0)
  t * t * (3.0 - 2.0 * t)
}

fn prefers_stillness() -> Bool { Window.matches_media("(prefers-reduced-motion: reduce)") }
