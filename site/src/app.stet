// A sketchpad that works out the perspective you were aiming for, and eases your strokes into it.
import widgets/tooltips
import ./arrows
import ./choices { Choices }
import ./commands
import ./easing
import ./hints { Help, Hint }
import ./legend
import ./paper { Paper }
import ./toolbar { NewMenu, Toolbar }
import ./studio

view Page() {
  <div class="studio" on.keydown={commands.press(event)}>
    <header>
      <hgroup>
        <h1>"Chairs That Stand Straight"</h1>
        <p>"Sketch freehand. The page finds your perspective."</p>
      </hgroup>
      <Toolbar/>
      <NewMenu/>
    </header>
    <main><Paper/><div class="over-paper"><Hint/><Choices/></div></main>
    <footer><WobbleSlider/><Legend/></footer>
    if commands.shows_help { <Help on.close={commands.close_help()}/> }
    <tooltips.Tooltips/>
  </div>
}

view WobbleSlider() {
  <div class="wobble">
    <span>"Straight"</span>
    <input
      type="range"
      aria-label="Wobble"
      min="0"
      max="100"
      value={easing.wobble}
      on.input={easing.set_wobble(value)}
      on.keydown={arrows.withhold(event)}
    />
    <span>"As drawn"</span>
  </div>
}

view Legend() {
  (seats, untouched) = (legend.seat_count(studio.scene), legend.untouched_count(studio.scene))

  <ul class="legend" aria-label="What the page found">
    for entry in studio.entries key entry.family {
      <li class="hue-{entry.hue.name}"><b>{entry.name}</b>" {entry.strokes} strokes"</li>
    }
    if seats > 0 { <li class="seats">{seats.with_noun("oval", "ovals")}</li> }
    if untouched > 0 { <li>"{untouched} left as drawn"</li> }
  </ul>
}
