// Chooses which lines to leave as drawn, when their joints don't let them all stand true. A line
// that's given up holds its own corners, so each choice has to be straightened and looked at.
import ./following { Role }
import ./sketch { Sketch }
import ./standing { leading_pieces }
import ./weld { find_hubs }

// A chair's lines are given up one at a time, but that would take too long in a large tangle. So
// one goes at once for each this many that are faulty or already given up.
const lines_for_one = 4

// How often a piece may try giving a line back. Each try straightens the whole sketch again.
const most_second_tries = 12

// Pieces don't pull on each other, so they're all searched at once.
pub type Search { pieces: List<Piece> = [] }

// A choice is the lines to give up, in the order that they went. `best` is the latest choice that
// left none faulty, and `failed` has those that didn't.
data Piece {
  strokes: List<Size>,
  choice: List<Size> = [],
  best: List<Size>? = none,
  failed: List<List<Size>> = [],
  second_tries: Int = 0,
}

pub fn Search.new() -> Search { Search {} }

// The lines to do without in the next picture.
pub fn Search.given_up(self) -> List<Size> { @pieces.flat_map(piece => piece.choice) }

// Hears which lines were `faulty` in that picture, and returns true if there's another to try.
pub fn Search.revise(edit self, sketch: Sketch, roles: [Role], faulty: [Size]) -> Bool {
  claim result or faulty.is_empty()

  if @pieces.is_empty() {
    if faulty.is_empty() { return false }
    @pieces = leading_pieces(sketch, roles).map(strokes => Piece { strokes })
  }

  (tried, suspects) = (@given_up(), most_held_first(sketch, roles, faulty))
  for edit piece in @pieces { piece.revise(suspects.filter(s => piece.strokes.has(s))) }
  not faulty.is_empty() or @given_up() != tried
}

fn Piece.revise(edit self, suspects: [Size]) {
  if suspects.is_empty() {
    @best = @choice
  } else {
    @failed.push(@choice)

    // What worked before can fail once another piece has cost one of these lines its point.
    if @best == @choice { @best = none }
  }

  best = @best else {
    count = ((suspects.size + @choice.size) / lines_for_one).clamp(1, suspects.size)
    return @choice.extend(suspects[..count])
  }

  // A line may only have been dragged out of place by one that has been given up since.
  @choice = best
  if @second_tries == most_second_tries { return }
  for line in reverse best {
    fewer = best.filter(other => other != line)
    if @failed.has(fewer) { continue }
    @choice = fewer
    @second_tries += 1
    return
  }
}

// A line that's held in more places is likelier to be dragging the others than to be dragged.
fn most_held_first(sketch: Sketch, roles: [Role], lines: [Size]) -> List<Size> {
  hubs = find_hubs(sketch, roles.map(role => role.is_still()))
  lines.sorted_by(s => {
    joints = Set.of(sketch.strokes[s].joints.filter_map(joint => joint))
    (-joints.count(joint => hubs.get(joint) is some(hub) and roles[hub.stroke].is_still()), s)
  })
}
