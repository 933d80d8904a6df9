// Where the page is looking. That holds still while a stroke is drawn or rubbed out.
import page
import extra/gestures { Motion }
import ./geometry { Bounds, vec }
import ./paper
import ./studio
import ./viewport { Viewport, least_zoom, most_zoom }

pub var viewport = Viewport {}

// Until the person draws or moves the paper, a resized window shows the whole sketch again.
var framed_revision: Int? = 0

task follow_paper_size {
  await next_draw()
  await page.watch_rect("#paper", rect => {
    box = rect else return
    @viewport.size = vec(max(box.width, 1.0), max(box.height, 1.0))
    if @framed_revision == studio.revision { show_all() }
  })
}

pub fn follow(motion: Motion) {
  if paper.is_in_use { return }
  @framed_revision = none
  @viewport.place.follow(motion, min_scale: least_zoom, max_scale: most_zoom)
}

pub fn zoom(scale: F64) {
  follow(Motion { x: @viewport.size.x / 2.0, y: @viewport.size.y / 2.0, scale })
}

pub fn show_all() {
  if not paper.is_in_use { show_new_sheet() }
}

// This needn't wait for the tool, since a stroke that was begun on the last sheet is dropped.
pub fn show_new_sheet() {
  @framed_revision = studio.revision
  dots = studio.shown.flat_map(dots => dots.map(dot => dot.vec()))
  match Bounds.of(dots) {
    some(bounds) => @viewport.frame(bounds)
    none => @viewport = Viewport { size: @viewport.size }
  }
}

// Makes a change that may bring back another sheet, and if it does, goes to look at that.
pub fn follow_sheet(change: fn()) {
  before = studio.scene.sketch.strokes.map(stroke => stroke.dots[0])
  numbering = studio.numbering
  change()
  if studio.numbering == numbering { return }
  after = studio.scene.sketch.strokes
  if after.size > 1 and not after.any(stroke => before.has(stroke.dots[0])) { show_new_sheet() }
}
