// The buttons by which a person overrules the page, for the strokes that are selected.
import ./choosing
import ./selection
import ./studio

fn keep_as_drawn() {
  studio.overrule(choosing.keep_as_drawn(studio.scene, selection.strokes))
}

fn let_page_decide() {
  studio.overrule(choosing.let_page_decide(studio.scene, selection.strokes))
}

pub view Choices() {
  if selection.strokes.is_empty() { return }

  // A choice that was made in mid-drag would share the drag's step of undo.
  <fieldset
    class="choices"
    role="group"
    aria-label="Choices for the selection"
    disabled={studio.is_moving}
  >
    <button on.click={keep_as_drawn()}>"Keep as drawn"</button>
    <button on.click={let_page_decide()}>"Let the page decide"</button>
  </fieldset>
}
