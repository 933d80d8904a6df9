// The buttons by which a person overrules the page, for the strokes that are selected.
import ./choosing
import ./selection
import ./studio

fn give(family: Size) {
  if choosing.lines_among(studio.scene.sketch, selection.strokes).is_empty() {
    return selection.tell("Only a straight line can be given to a point.")
  }

  studio.overrule(choosing.give(studio.scene, selection.strokes, family))
}

fn make_point() {
  chosen = choosing.make_point(studio.scene, selection.strokes) catch refusal {
    return selection.tell(refusal.message)
  }

  studio.overrule(chosen)
}

fn keep_as_drawn() {
  studio.overrule(choosing.keep_as_drawn(studio.scene, selection.strokes))
}

fn let_page_decide() {
  studio.overrule(choosing.let_page_decide(studio.scene, selection.strokes))
}

pub view Choices() {
  if selection.strokes.is_empty() { return }

  // A choice that was made in mid-drag would share the drag's step of undo.
  <fieldset
    class="choices"
    role="group"
    aria-label="Choices for the selection"
    disabled={studio.is_dragging_point}
  >
    if not studio.entries.is_empty() {
      <span class="points">
        <span aria-hidden="true">"Give to"</span>
        for entry in studio.entries key entry.family {
          <button
            class="point hue-{entry.hue.name}"
            aria-label="Give to {entry.name}"
            on.click={give(entry.family)}
          >
            {entry.name}
          </button>
        }
      </span>
    }
    <button on.click={make_point()}>"New point"</button>
    <button on.click={keep_as_drawn()}>"Keep as drawn"</button>
    <button on.click={let_page_decide()}>"Let the page decide"</button>
  </fieldset>
}
