// Words that tell a newcomer what to do next.
import widgets/dialog
import widgets/shortcuts
import ./commands
import ./paper
import ./reasons
import ./selection
import ./studio

pub view Hint() {
  scene = studio.scene

  <p
    class="hint"
    class.telling={not selection.strokes.is_empty()}
    class.centered={scene.sketch.strokes.is_empty()}
    role="status"
  >
    if scene.sketch.strokes.is_empty() {
      <strong>"Draw a chair."</strong>
      " Start with its legs, and don't worry about the wobble."
    } else if selection.notice is some(text) {
      {text}
    } else if not selection.strokes.is_empty() {
      {reasons.describe(scene, selection.strokes)}
    } else if selection.cursor is some(stroke) {
      "Press X to select stroke {stroke + 1}, or N for the next."
    } else if reasons.warning(scene, scene.perspective.given_up) is some(text) {
      {text}
    } else if paper.tool == :select {
      "Pick a stroke, or drag a box round several."
    } else if scene.perspective.families.is_empty() {
      "A vanishing point takes three straight strokes that run the same way."
    } else if not studio.shows_guides {
      "Turn on the guides to see the vanishing points."
    } else if studio.is_leaning {
      "The points stay where you put them until you reset them."
    } else {
      "Drag a vanishing point, or draw some more furniture."
    }
  </p>
}

pub view Help(on.close) {
  <dialog.Dialog class="help" aria-label="How it works" on.close={on.close()}>
    <h2 tabindex="-1" autofocus>"How it works"</h2>
    <p>
      "Edges that are parallel in a room seem to meet at a "
      <em>"vanishing point"</em>
      ". Once three of your straight strokes run the same way, the page finds their point and eases them toward it."
    </p>
    <ul>
      <li>"End a stroke on or near another to join them. They stay joined."</li>
      <li>"Draw a flat oval for a round seat."</li>
      <li>
        "A stroke that fits no point is left as you drew it, and holds on to whatever it joins."
      </li>
      <li>"So is a line whose joints would bend it or swing it aside."</li>
      <li>"A stroke that you add to a leaning corner goes wherever that corner goes."</li>
      <li>
        "A handle with an arrow stands for a point that's off the screen. You can drag that too."
      </li>
      <li>
        "Scroll or use two fingers to move the paper. With nothing selected, the arrow keys move it too."
      </li>
    </ul>
    <h3>"Moving things"</h3>
    <p>
      "Take "
      <b>"Select"</b>
      ", pick some strokes, and drag one of them. Escape puts them back until you let go. An arrow key moves them by 1 pixel, or 10 with Shift. Whatever is joined to them comes along."
    </p>
    <h3>"When the page guesses wrong"</h3>
    <p>
      "Take "
      <b>"Select"</b>
      ", and click or tap a stroke, or drag a box round several. The page names a stroke's point, or says why it has none. Then you can choose:"
    </p>
    <ul>
      <li>
        <b>"Give to"</b>
        " a point, even one that the lines don't fit. A line that would have to move too far is left as drawn."
      </li>
      <li><b>"New point"</b>" makes one where three or more lines aim."</li>
      <li><b>"Keep as drawn"</b>" leaves any stroke just as you drew it."</li>
      <li><b>"Let the page decide"</b>" forgets your choice."</li>
    </ul>
    <p>
      "While Select is in hand, a spot marks each line that you gave, and a square each stroke that you kept."
    </p>
    <shortcuts.Sheet class="keys" commands={commands.keyed}/>
    <footer><button class="primary" on.click={on.close()}>"Back to the sketch"</button></footer>
  </dialog.Dialog>
}
