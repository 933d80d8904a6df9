import icons { Icon }
import widgets/menus
import ./camera
import ./commands { Command }
import ./examples { Example }
import ./paper
import ./sketch { Sketch }
import ./studio

pub view Toolbar() {
  <div class="toolbar">
    <div class="group">
      <CommandButton command={:pencil} aria-pressed={paper.tool == :pencil}>
        <Icon name={icons.pencil}/>
      </CommandButton>
      <CommandButton command={:eraser} aria-pressed={paper.tool == :eraser}>
        <Icon name={icons.eraser}/>
      </CommandButton>
      <CommandButton command={:select} aria-pressed={paper.tool == :select}>
        <Icon name={icons.square_dashed_mouse_pointer}/>
      </CommandButton>
    </div>
    <div class="group">
      <CommandButton command={:undo} disabled={not studio.can_undo}>
        <Icon name={icons.undo_2}/>
      </CommandButton>
      <CommandButton command={:redo} disabled={not studio.can_redo}>
        <Icon name={icons.redo_2}/>
      </CommandButton>
    </div>
    <div class="group">
      <CommandButton command={:guides} aria-pressed={studio.shows_guides}>
        <Icon name={icons.drafting_compass}/>
      </CommandButton>
      <CommandButton command={:reset_points} disabled={not studio.is_leaning}>
        <Icon name={icons.locate_fixed}/>
      </CommandButton>
    </div>
    <div class="group">
      <CommandButton command={:download} disabled={studio.shown.is_empty()}>
        <Icon name={icons.download}/>
      </CommandButton>
      <CommandButton command={:help}><Icon name={icons.circle_question_mark}/></CommandButton>
    </div>
  </div>
}

view CommandButton(command: Command, children: view(), ...button) {
  <button
    class="ghost icon"
    aria-label={command.label}
    data-tip={command.label}
    on.click={commands.run(command)}
    ...
  >
    children()
  </button>
}

fn open(take sketch: Sketch) {
  studio.open(sketch)
  paper.pick_up(:pencil)
  camera.show_new_sheet()
}

pub view NewMenu() {
  <menus.Menu class="primary">
    view label() { <Icon name={icons.file_plus}/>"New" }
    <menus.MenuItem on.click={open(Sketch())}>"Blank sheet"</menus.MenuItem>
    if studio.last_sketch is some(sketch) {
      <menus.MenuItem on.click={open(sketch)}>"Your last sketch"</menus.MenuItem>
    }
    <hr/>
    for example in Example.all {
      <menus.MenuItem on.click={open(example.sketch())}>{example.label}</menus.MenuItem>
    }
  </menus.Menu>
}
