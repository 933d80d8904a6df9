// Chooses which lines to leave as drawn, when their joints don't let them all stand true. A line
// that's given up holds its own corners, so each choice has to be straightened and looked at.
import ./sketch { Sketch }
import ./standing { leading_pieces }
import ./weld { find_hubs }

// A chair's lines are given up one at a time, but that would take too long in a large tangle. So
// one more goes at once for each this many that are faulty or already given up.
const lines_for_one_more = 8

// Pieces don't pull on each other, so they're all searched at once.
pub type Search { pieces: List<Piece> = [] }

data Piece { strokes: List<Size>, given_up: List<Size> = [] }

pub fn Search.new() -> Search { Search {} }

// The lines to do without in the next picture.
pub fn Search.given_up(self) -> List<Size> { @pieces.flat_map(piece => piece.given_up) }

// Hears which lines were `faulty` in that picture, and returns true if there's another to try.
pub fn Search.revise(
  edit self,
  sketch: Sketch,
  is_fixed: [Bool],
  follows: [Bool],
  faulty: [Size],
) -> Bool {
  claim result or faulty.is_empty()

  if faulty.is_empty() { return false }
  if @pieces.is_empty() {
    @pieces = leading_pieces(sketch, follows).map(strokes => Piece { strokes })
  }

  suspects = most_held_first(sketch, is_fixed, follows, faulty)
  for edit piece in @pieces { piece.revise(suspects.filter(s => piece.strokes.has(s))) }
  true
}

fn Piece.revise(edit self, suspects: [Size]) {
  count = 1 + (suspects.size + @given_up.size) / lines_for_one_more
  @given_up.extend(suspects[..min(count, suspects.size)])
}

// A line that's held in more places is likelier to be dragging the others than to be dragged.
fn most_held_first(sketch: Sketch, is_fixed: [Bool], follows: [Bool], lines: [Size]) -> List<Size> {
  is_still = List.filled_by(is_fixed.size, s => is_fixed[s] and not follows[s])
  hubs = find_hubs(sketch, is_still)
  lines.sorted_by(s => {
    joints = Set.of(sketch.strokes[s].joints.filter_map(joint => joint))
    (-joints.count(joint => hubs.get(joint) is some(hub) and is_still[hub.stroke]), s)
  })
}
