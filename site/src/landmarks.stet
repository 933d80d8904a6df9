// Keeps track of the points that lines have been given to. The points are found afresh after every
// change, so each line remembers the one that it had, and those votes say which is which.
import ./convergence { fits }
import ./geometry { Dot, Vec }
import ./grouping { best_point, common_point, usual_points }
import ./holding { places_of }
import ./perspective { Family, fewest_strokes, most_points }
import ./shapes { Shape }
import ./sketch { Landmark, Origin, Sketch, Stroke, Vote }

// One line aims at any number of points, and two at just one.
const fewest_votes = 2

// A point that was made by hand is never looked for, so that it can't take another's turn.
pub fn can_be_found(sketch: Sketch, landmark: Size) -> Bool {
  sketch.landmarks[landmark].origin != :made
    and sketch.strokes.count(stroke => stroke.vote == some(:landmark(landmark))) >= fewest_votes
}

pub fn origin_of(sketch: Sketch, family: Family) -> Origin {
  sketch.landmarks.get(family.landmark else return :usual)?.origin else :usual
}

// Where a landmark is that hasn't been found. One that was made by hand goes by its given lines.
pub fn place_of(sketch: Sketch, shapes: [Shape], landmark: Size) -> Vec {
  last = sketch.landmarks[landmark].place.vec()
  if sketch.landmarks[landmark].origin != :made { return last }
  lines = sketch
    .strokes_where(s => sketch.given_to(s) == landmark)
    .filter_map(s => shapes[s].as_line())
    .filter(line => fits(line, last))
  if lines.size < fewest_strokes { return last }
  common_point(lines, [last]) else panic("they all fit its last place")
}

// The lines that have only taken a point that was made by hand, and fit another family's better.
// One that's short of given lines can't spare them.
pub fn find_misplaced(sketch: Sketch, shapes: [Shape], families: [Family]) -> List<Size> {
  found =
    families.filter(it => it.pin is none and origin_of(sketch, it) != :made).map(it => it.point)
  families.flat_map(family => {
    takers = family.strokes.filter(s => sketch.given_to(s) is none)
    can_spare = family.strokes.size - takers.size >= fewest_strokes
    if family.pin is not none or origin_of(sketch, family) != :made or not can_spare { return [] }
    takers.filter(s => {
      shapes[s] is :line(line) and found.any(other => best_point(line, [family.point, other]) == 1)
    })
  })
}

// Which of the `sought` landmarks each point is, if any. It's the one that more than half of its
// lines' votes are for. If a landmark has split, it goes with the point that has most of its votes.
pub fn recognize_points(
  sketch: Sketch,
  shapes: [Shape],
  voters: [Size],
  points: [Vec],
  sought: [Size],
) -> List<Size?> {
  var numbers: List<Size?> = List.filled(points.size, none)
  if sought.is_empty() { return numbers }
  ballots = List.filled_by(points.size, i => {
    voters
      .filter(s => shapes[s] is :line(line) and best_point(line, points) == i)
      .filter_map(s => sketch.strokes[s].vote)
  })

  for landmark in sought {
    var most = fewest_votes - 1, winner: Size? = none
    for i, votes in ballots {
      count = votes.count(vote => vote == :landmark(landmark))
      if count > most and 2 * count > votes.size { (most, winner) = (count, some(i)) }
    }

    if winner is some(i) { numbers[i] = landmark }
  }

  numbers
}

// A point that a line can vote for, and the strokes that it has.
data Candidate { place: Vec, vote: Vote, origin: Origin, strokes: List<Size> = [] }

// Notes where the landmarks are, and each line's vote. This is a part of every change that has the
// points looked for again. `families` are those that showed before it, and their strokes have to
// have the numbers that they had then.
pub fn remember(edit sketch: Sketch, families: [Family]) {
  claim sketch.strokes.size == old sketch.strokes.size and sketch.pins == old sketch.pins
  claim every s, stroke in sketch.strokes {
    stroke == Stroke { ..(old sketch).strokes[s], vote: stroke.vote }
  }

  in_use = sketch.landmarks_in_use()
  if in_use.is_empty() { return }
  shapes = sketch.shapes()
  var landmarks = sketch.landmarks, candidates = List<Candidate>()
  for family in families {
    place = place_by_ink(sketch, shapes, family)
    origin = match origin_of(sketch, family) {
      :made => Origin.made
      _ if candidates.count(it => it.origin != :made) < usual_points => :usual
      else => :extra
    }

    var vote = Vote.other
    if family.landmark is some(landmark) and in_use.has(landmark) {
      landmarks[landmark] = Landmark { place: Dot.at(place), bearing: family.bearing, origin }
      vote = :landmark(landmark)
    }

    candidates.push(Candidate { place, vote, origin, strokes: family.strokes })
  }

  // A point that doesn't show gathers votes too, if there's room for it.
  for landmark in in_use {
    if families.size >= most_points or families.any(it => it.landmark == landmark) { continue }
    Landmark { place, origin, .. } = landmarks[landmark]
    candidates.push(Candidate { place: place.vec(), vote: :landmark(landmark), origin })
  }

  votes = cast_votes(sketch, shapes, candidates)
  sketch.update_landmarks(landmarks, votes)
}

// Takes the place of `remember` where moved lines are about to be judged where they now are. Each
// point goes along with its lines, or a piece of furniture would leave its own points behind.
pub fn remember_moves(edit sketch: Sketch, families: [Family]) {
  claim sketch.strokes.size == old sketch.strokes.size and sketch.pins == old sketch.pins
  claim every s, stroke in sketch.strokes {
    stroke == Stroke { ..(old sketch).strokes[s], vote: stroke.vote }.with_moved_from(none)
  }

  shapes = sketch.unmoved(sketch.shapes())
  taken_along = families.map(family => {
    place = place_by_ink(sketch, shapes, family)
    Family { ..family, home: place_after_moves(sketch, shapes, family.strokes, place), pin: none }
  })

  // This is for the points that don't show.
  var landmarks = sketch.landmarks
  for it in sketch.landmarks_in_use() {
    own = sketch.strokes_where(s => sketch.given_to(s) == it or sketch.votes_for(s, it))
    landmarks[it].place = Dot.at(place_after_moves(sketch, shapes, own, landmarks[it].place.vec()))
  }

  sketch.update_landmarks(landmarks, sketch.strokes.map(stroke => stroke.vote))
  sketch.forget_moves()
  remember(edit sketch, taken_along)
}

// A point moves as more than half of its lines have. Those that didn't fit it only count if none
// did. `shapes` has the lines where they were.
fn place_after_moves(sketch: Sketch, shapes: [Shape], own: [Size], place: Vec) -> Vec {
  fitting = own.filter(s => shapes[s] is :line(line) and fits(line, place))
  moves = (if fitting.is_empty() { own } else { fitting[..] }).map(s => sketch.travel_of(s))
  most = moves.first_where(move => 2 * moves.count(it => it == move) > moves.size) else return place
  place + most.vec()
}

// A pinned point's lines may have been drawn toward any of the places where it has been.
fn place_by_ink(sketch: Sketch, shapes: [Shape], family: Family) -> Vec {
  if family.pin is none { return family.home }
  lines = family.strokes.filter_map(s => shapes[s].as_line())
  places_of(sketch, family).min_by(place => lines.count(line => not fits(line, place)))
    else panic("a point has a home")
}

// A line votes for the point that the page found for it, or else for the one that it fits best.
fn cast_votes(sketch: Sketch, shapes: [Shape], candidates: [Candidate]) -> List<Vote?> {
  places = candidates.map(it => it.place)
  List.filled_by(shapes.size, s => {
    line = try shapes[s].as_line()
    own = candidates.find_where(it => it.strokes.has(s) and sketch.given_to(s) is none)
    some(candidates[own else try best_point(line, places)].vote)
  })
}
