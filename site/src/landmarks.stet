// Keeps track of the points that lines have been given to. The points are found afresh after every
// change, so each line remembers the one that it had, and those votes say which is which.
import ./convergence { fits }
import ./geometry { Dot, Vec }
import ./grouping { best_point, usual_points }
import ./leaning { places_of }
import ./perspective { Family, most_points }
import ./shapes { Shape }
import ./sketch { Landmark, Origin, Sketch, Stroke, Vote }

// One line aims at any number of points, and two at just one.
const fewest_votes = 2

pub fn can_be_found(sketch: Sketch, landmark: Size) -> Bool {
  sketch.strokes.count(stroke => stroke.vote == some(:landmark(landmark))) >= fewest_votes
}

pub fn origin_of(sketch: Sketch, family: Family) -> Origin {
  sketch.landmarks.get(family.landmark else return :usual)?.origin else :usual
}

// Which of the `sought` landmarks each point is, if any. It's the one that more than half of its
// lines' votes are for. If a landmark has split, it goes with the point that has most of its votes.
pub fn recognize_points(
  sketch: Sketch,
  shapes: [Shape],
  voters: [Size],
  points: [Vec],
  sought: [Size],
) -> List<Size?> {
  var numbers: List<Size?> = List.filled(points.size, none)
  if sought.is_empty() { return numbers }
  ballots = List.filled_by(points.size, i => {
    voters
      .filter(s => shapes[s] is :line(line) and best_point(line, points) == i)
      .filter_map(s => sketch.strokes[s].vote)
  })

  for landmark in sought {
    var most = fewest_votes - 1, winner: Size? = none
    for i, votes in ballots {
      count = votes.count(vote => vote == :landmark(landmark))
      if count > most and 2 * count > votes.size { (most, winner) = (count, some(i)) }
    }

    if winner is some(i) { numbers[i] = landmark }
  }

  numbers
}

// A point that a line can vote for, and the strokes that it has.
data Candidate { place: Vec, vote: Vote, strokes: List<Size> = [] }

// Notes where the landmarks are, and each line's vote. This is a part of every change that has the
// points looked for again. `families` are those that showed before it, and their strokes have to
// have the numbers that they had then.
pub fn remember(edit sketch: Sketch, families: [Family]) {
  claim sketch.strokes.size == old sketch.strokes.size and sketch.pins == old sketch.pins
  claim every s, stroke in sketch.strokes {
    stroke == Stroke { ..(old sketch).strokes[s], vote: stroke.vote }
  }

  in_use = sketch.landmarks_in_use()
  if in_use.is_empty() { return }
  shapes = List.filled_by(sketch.strokes.size, s => sketch.shape(s))
  var landmarks = sketch.landmarks, candidates = List<Candidate>()
  for f, family in families {
    place = place_by_ink(sketch, shapes, family)
    var vote = Vote.other
    if family.landmark is some(landmark) and in_use.has(landmark) {
      origin = if f < usual_points { Origin.usual } else { Origin.extra }
      landmarks[landmark] = Landmark { place: Dot.at(place), bearing: family.bearing, origin }
      vote = :landmark(landmark)
    }

    candidates.push(Candidate { place, vote, strokes: family.strokes })
  }

  // A point that has gone gathers votes too, if there's room for it to come back.
  for landmark in in_use {
    if families.size < most_points and not families.any(it => it.landmark == landmark) {
      candidates.push(Candidate {
        place: landmarks[landmark].place.vec(),
        vote: :landmark(landmark),
      })
    }
  }

  votes = cast_votes(sketch, shapes, candidates)
  sketch.update_landmarks(landmarks, votes)
}

// A pinned point's lines may have been drawn toward any of the places where it has been.
fn place_by_ink(sketch: Sketch, shapes: [Shape], family: Family) -> Vec {
  if family.pin is none { return family.home }
  lines = family.strokes.filter_map(s => shapes[s].as_line())
  places_of(sketch, family).min_by(place => lines.count(line => not fits(line, place)))
    else panic("a point has a home")
}

// A line votes for the point that the page found for it, or else for the one that it fits best.
fn cast_votes(sketch: Sketch, shapes: [Shape], candidates: [Candidate]) -> List<Vote?> {
  places = candidates.map(it => it.place)
  List.filled_by(shapes.size, s => {
    line = try shapes[s].as_line()
    own = candidates.find_where(it => it.strokes.has(s) and sketch.given_to(s) is none)
    some(candidates[own else try best_point(line, places)].vote)
  })
}
