// What the toolbar's buttons and the keyboard's shortcuts do.
import browser
import widgets/shortcuts
import ./arrows
import ./camera
import ./export { svg_file }
import ./geometry { Shift }
import ./handles
import ./paper
import ./selection
import ./studio

pub table Command | label: Str                  | keys: Str {
  pencil          | "Pencil"                    | "p"
  eraser          | "Eraser"                    | "e"
  select          | "Select"                    | "s"
  next_stroke     | "Go to the next stroke"     | "n"
  previous_stroke | "Go to the stroke before"   | "shift+n"
  toggle_stroke   | "Select or deselect it"     | "x"
  undo            | "Undo"                      | "mod+z"
  redo            | "Redo"                      | "mod+shift+z"
  guides          | "Guides"                    | "g"
  reset_points    | "Reset points"              | "r"
  zoom_in         | "Zoom in"                   | "plus"
  zoom_out        | "Zoom out"                  | "-"
  show_all        | "Show everything"           | "0"
  download        | "Download as SVG"           | "mod+s"
  help            | "How it works"              | "?"
  cancel          | "Cancel, or select nothing" | "escape"
}

pub live keyed = Command.all.map(id => shortcuts.Command { id, label: id.label, keys: id.keys })

// The listener counts Shift with the plus key, which most keyboards need in order to type it.
live heard = @keyed + [shortcuts.Command { id: Command.zoom_in, label: "", keys: "shift+plus" }]

pub var shows_help = false
var listener = shortcuts.Listener()

pub fn press(event: KeyEvent) {
  if @listener.press(event, @heard) is some(command) { run(command) }
  nudge_selection(event)
}

// With Ctrl, Alt or Meta, an arrow key is the browser's.
fn nudge_selection(event: KeyEvent) {
  way = arrows.way_of(event) else return
  if selection.strokes.is_empty() or event.ctrl or event.alt or event.meta { return }
  event.prevent_default()
  if paper.is_in_use or handles.is_dragging { return }
  selection.move(Shift.of(way * (if event.shift { 10.0 } else { 1.0 })), goes_on: event.repeat)
}

pub fn close_help() { @shows_help = false }

pub fn run(command: Command) {
  match command {
    :pencil => paper.pick_up(:pencil)
    :eraser => paper.pick_up(:eraser)
    :select => paper.pick_up(:select)
    :next_stroke | :previous_stroke => {
      paper.pick_up(:select)
      selection.step(if command == :next_stroke { 1 } else { -1 })
    }
    :toggle_stroke => selection.toggle_at_cursor()
    :undo => camera.follow_sheet(() => studio.step_back())
    :redo => camera.follow_sheet(() => studio.step_forward())
    :guides => studio.toggle_guides()
    :reset_points => studio.reset_points()
    :zoom_in => camera.zoom(1.4)
    :zoom_out => camera.zoom(1.0 / 1.4)
    :show_all => camera.show_all()
    :download => download()
    :help => @shows_help = true
    :cancel => {
      paper.cancel()
      handles.cancel()
      selection.clear()
    }
  }
}

fn download() {
  text = svg_file(studio.scene, studio.shown) else return
  Files.download(File([text], "chairs.svg"))
}
