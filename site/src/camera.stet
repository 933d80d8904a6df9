// Where the page is looking.
import page
import ./geometry { Bounds, vec }
import ./studio
import ./viewport { Viewport }

pub var viewport = Viewport {}

task follow_paper_size {
  await next_draw()
  var is_first = true
  await page.watch_rect("#paper", rect => {
    box = rect else return
    @viewport.size = vec(max(box.width, 1.0), max(box.height, 1.0))
    if is_first { show_all() }
    is_first = false
  })
}

pub fn show_all() {
  dots = studio.shown.flat_map(dots => dots.map(dot => dot.vec()))
  match Bounds.of(dots) {
    some(bounds) => @viewport.frame(bounds)
    none => @viewport = Viewport { size: @viewport.size }
  }
}

// Makes a change that may bring back another sheet, and if it does, goes to look at that.
pub fn follow_sheet(change: fn()) {
  before = studio.scene.sketch.strokes.map(stroke => stroke.dots[0])
  change()
  after = studio.scene.sketch.strokes
  if after.size > 1 and not after.any(stroke => before.has(stroke.dots[0])) { show_all() }
}
