// A sketchpad that works out the perspective you were aiming for, and eases your strokes into it.
import ./paper { Paper }
import ./toolbar { Toolbar }
import ./studio

view Page() {
  <div class="studio">
    <header>
      <hgroup>
        <h1>"Chairs That Stand Straight"</h1>
        <p>"Sketch freehand. The page finds your perspective."</p>
      </hgroup>
      <Toolbar/>
    </header>
    <main><Paper/></main>
    <footer><WobbleSlider/></footer>
  </div>
}

view WobbleSlider() {
  <div class="wobble">
    <span>"Straight"</span>
    <input
      type="range"
      aria-label="Wobble"
      min="0"
      max="100"
      value={studio.wobble}
      on.input={studio.set_wobble(value)}
    />
    <span>"As drawn"</span>
  </div>
}
