import icons { Icon }
import widgets/menus
import ./camera
import ./examples { Example }
import ./sketch { Sketch }
import ./studio

pub view Toolbar() {
  <div class="toolbar">
    <button class="ghost" disabled={not studio.is_leaning} on.click={studio.reset_points()}>
      <Icon name={icons.locate_fixed}/>
      "Reset points"
    </button>
    <button class="ghost" aria-pressed={studio.shows_guides} on.click={studio.toggle_guides()}>
      <Icon name={icons.drafting_compass}/>
      "Guides"
    </button>
    <NewMenu/>
  </div>
}

fn open(take sketch: Sketch) {
  studio.open(sketch)
  camera.show_all()
}

view NewMenu() {
  <menus.Menu class="primary">
    view label() { <Icon name={icons.file_plus}/>"New" }
    <menus.MenuItem on.click={open(Sketch())}>"Blank sheet"</menus.MenuItem>
    <hr/>
    for example in Example.all {
      <menus.MenuItem on.click={open(example.sketch())}>{example.label}</menus.MenuItem>
    }
  </menus.Menu>
}
