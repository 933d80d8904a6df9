// Moves a sketch's nodes until its lines run toward their vanishing points. Strokes that meet share
// a node, so they move together. This only proposes a picture, and weld.stet has the last word.
import ./bending { bend }
import ./following { Corners, Role, follow, is_near }
import ./frame { Frame, Knot, Stage }
import ./geometry { Bounds, Dot, Vec, direction, distance, vec }
import ./leash { Leash, leash_length }
import ./least_squares { Term, Wishes }
import ./rails { Rail, Rod, find_rods }
import ./sketch { Mark, Picture, Sketch }

// A line's vanishing point now, and where that was when the line was drawn. A line that's given or
// moved, and doesn't fit its point, keeps its length, as if it had been drawn `as_if` that way. If
// it `is_free`, its leash lets it swing all the way from its ink to its point.
pub data Aim { point: Vec, drawn_toward: Vec, as_if: Vec? = none, is_free: Bool = false }

// What is to become of a stroke. A line aims at its point, an oval takes its seat's outline, and
// any other is left as drawn.
pub type Plan = aim(Aim) | seat(outline: List<Vec>) | leave

// What keeps some joined strokes in shape.
data Piece { rods: List<Rod>, leashes: List<Leash> }

const rounds = 6
const reining_rounds = 6
const ruling_rounds = 2

// Lines that are joined in too many places to all be straight would fly apart with longer steps.
const longest_step = 10.0

// A line has nearly met its aim when its end is this many pixels off.
const nearly_met = 0.7

// How much each wish counts, beside a line's wish to keep its length.
const least_aim_weight = 8.0
const most_aim_weight = 1000.0
const straight_weight = 3e4
const place_weight = 0.02
const outline_weight = 15.0
const outline_place_weight = 0.2
const anchor_weight = 1e7
const rein_weight = 100.0

const most_firmness = 10.0

// Followers take their turns after the strokes that they follow, which they then can't move.
pub fn straighten(sketch: Sketch, plans: [Plan], roles: [Role]) -> Picture {
  corners = Corners.of(sketch)
  turns = find_turns(sketch, corners, plans, roles)
  var picture = sketch.ink()
  for turn in 0..=(turns.max() else 0) {
    for s in 0..plans.size {
      if roles[s].follows and turns[s] == turn { picture[s] = follow(sketch, corners, picture, s) }
    }

    stages = stages_in(turn, turns, plans, roles) else continue
    straighten_free(edit picture, sketch, plans, stages, turn > 0)
  }

  picture
}

// This is none if the turn has nothing to straighten.
fn stages_in(turn: Int, turns: [Int], plans: [Plan], roles: [Role]) -> List<Stage>? {
  proved require are_turns(turns, roles)
  require plans.size == roles.size

  // While any stroke that doesn't follow can move, the solver is told to ignore every follower.
  claim if result is some(stages)
      and any s, stage in stages { stage == :free and not roles[s].follows } {
    every s, stage in stages { (stage == :waiting) == roles[s].follows }
  }

  stages = List.filled_by(plans.size, s => {
    if turns[s] > turn { return Stage.waiting }
    if turns[s] == turn and plans[s] is not :leave { Stage.free } else { Stage.placed }
  })

  if stages.has(:free) { stages } else { none }
}

spec fn are_turns(turns: [Int], roles: [Role]) -> Bool {
  turns.size == roles.size
    and every s, turn in turns { turn >= 0 and (turn > 0) == roles[s].follows }
}

// Followers that were drawn near each other share a turn, so that they're straightened together.
// One that's left as drawn has to wait, or it would hold the corner that it should follow.
fn find_turns(sketch: Sketch, corners: Corners, plans: [Plan], roles: [Role]) -> List<Int> {
  proved require corners.are_of(sketch)
  require plans.size == roles.size == sketch.strokes.size

  claim are_turns(result, roles)

  var turns = List.filled(plans.size, 0)
  for s, stroke in sketch.strokes {
    if not roles[s].follows { continue }
    turns[s] = 1
    for dot in 0..stroke.dots.size {
      mark = Mark { stroke: s, dot }
      for other in corners.before(sketch, mark) {
        can_share =
          plans[other.stroke] is :leave or (plans[s] is not :leave and is_near(sketch, other, mark))
        turns[s] = max(turns[s], turns[other.stroke] + (if can_share { 0 } else { 1 }))
      }
    }
  }

  turns
}

fn straighten_free(
  edit picture: Picture,
  sketch: Sketch,
  plans: [Plan],
  stages: [Stage],
  are_followers: Bool,
) {
  require picture.size == plans.size == stages.size

  // A follower's turn can't move the strokes that have had theirs.
  claim picture.size == stages.size
    and every s, stage in stages { stage == :free or picture[s] == (old picture)[s] }

  frame = Frame.of(sketch, picture, stages, are_followers)
  own_plans = List.filled_by(plans.size, s => match plans[s] {
    _ if stages[s] != :free => Plan.leave
    :seat(outline) => Plan.seat(moved_along(outline, sketch.strokes[s].dots, picture[s]))
    else => plans[s]
  })

  pieces = frame.pieces.map(strokes => Piece {
    rods: find_rods(
      frame.nodes,
      strokes.filter(s => own_plans[s] is :aim(_)).map(s => frame.knots[s]),
    ),
    leashes: leashes_for(sketch, frame, plans, strokes),
  })

  places = rein_in(frame, pieces, settle(frame, own_plans, pieces))
  for s, knots in frame.knots {
    match own_plans[s] {
      :aim(_) => picture[s] = rule_through(knots, places)
      :seat(outline) => picture[s] = bend(outline, knots.map(knot => (knot.dot, places[knot.node])))
      :leave => {}
    }
  }
}

// A seat's outline, moved as its stroke has been.
fn moved_along(outline: [Vec], ink: [Dot], dots: [Dot]) -> List<Vec> {
  List.filled_by(outline.size, d => outline[d] + (dots[d].vec() - ink[d].vec()))
}

// A leash for each end of each free line of the piece, unless a placed stroke holds that end.
fn leashes_for(sketch: Sketch, frame: Frame, plans: [Plan], piece: [Size]) -> List<Leash> {
  var ends = List<(Knot, Vec)>(), lean = 0.0
  for s in piece {
    :aim(aim) = plans[s] else continue
    ink = sketch.strokes[s].dots
    lean = max(lean, lean_of(ink[0].vec(), ink[ink.size - 1].vec(), aim))
    [first, .., last] = frame.knots[s] else continue
    for end in [first, last] {
      if not frame.nodes[end.node].is_anchored { ends.push((end, ink[end.dot].vec())) }
    }
  }

  if ends.is_empty() { return [] }
  bounds = Bounds.of(piece.flat_map(s => sketch.strokes[s].dots.map(dot => dot.vec())))
    else panic("a piece has dots")
  length = leash_length(bounds.size(), lean)
  ends.map(((end, ink)) => {
    // Following a corner may already have taken an end past the limit.
    post = if distance(end.drawn, ink) <= length { ink } else { end.drawn }
    Leash { node: end.node, post, length }
  })
}

// How much dragging its point has asked a line to swing and stretch, as a share of its length.
fn lean_of(from: Vec, to: Vec, aim: Aim) -> F64 {
  [before, after] = [aim.drawn_toward, aim.point].map(point => {
    direction(from.mix(to, 0.5), point) * stretched_length(from, to, Aim { ..aim, point })
  }) else panic("two points")

  swing = if aim.is_free { distance(to - from, after) } else { 0.0 }
  max(distance(before, after), swing) / distance(from, to)
}

fn settle(frame: Frame, plans: [Plan], pieces: [Piece]) -> List<Vec> {
  leashes = pieces.flat_map(piece => piece.leashes)
  var places = frame.nodes.map(node => node.drawn)
  var tensions = List.filled(leashes.size, 1.0)
  for round in 0..rounds {
    var wishes = Wishes(places.size)
    for i, node in frame.nodes {
      weight = if node.is_anchored { anchor_weight } else { place_weight }
      wishes.add_move(i, node.drawn - places[i], weight)
    }

    // A leash pulls harder for each round that it has been taut, until some line gives up its aim.
    var tension_at = List.filled(places.size, 1.0)
    for i, leash in leashes {
      tensions[i] *= leash.strain(places[leash.node]).powi(4)
      tension_at[leash.node] = max(tension_at[leash.node], tensions[i])
      weight = min(place_weight * (tensions[i] - 1.0), rein_weight)
      wishes.add_move(leash.node, leash.post - places[leash.node], weight)
    }

    for piece in pieces {
      for rod in piece.rods { wish_to_be_straight(edit wishes, places, rod) }
    }

    for s, knots in frame.knots {
      match plans[s] {
        :aim(aim) => {
          firmness = firmness_of(knots, tension_at)
          for k in 1..knots.size {
            wish_to_aim(edit wishes, places, knots[k - 1], knots[k], aim, round, firmness)
          }
        }
        :seat(outline) => wish_for_outline(edit wishes, places, knots, outline)
        :leave => {}
      }
    }

    for i, move in wishes.solve() { places[i] += move }
  }

  places
}

// A line that a leash keeps from sliding could meet its aim by shrinking, so it holds its length
// more firmly.
fn firmness_of(knots: [Knot], tension_at: [F64]) -> F64 {
  min((knots.map(knot => tension_at[knot.node]).max() else 1.0).sqrt(), most_firmness)
}

fn Piece.is_within(self, places: [Vec]) -> Bool {
  @leashes.all(leash => leash.allows(places[leash.node]))
}

// Pulling an end off its rail wouldn't bring it in, and would lever its neighbors out.
fn Piece.leashed_along_rails(self) -> Piece {
  var rail_at = Map<Size, Rail>()
  for rod in @rods {
    rail = rod.rail else continue
    for knot in rod.knots { rail_at[knot.node] = rail }
  }

  Piece {
    ..self,
    leashes: @leashes.map(
      leash => rail_at.get(leash.node).map(rail => leash.along(rail)) else leash
    ),
  }
}

// Brings in any end that's still past its leash. Aim no longer counts, but lines stay straight.
fn rein_in(frame: Frame, pieces: [Piece], take places: List<Vec>) -> List<Vec> {
  var strays = pieces.filter(it => not it.is_within(places)).map(it => it.leashed_along_rails())
  for round in 0..reining_rounds + ruling_rounds {
    // An end that hasn't come in by then is held out by its joints, and pulling would kink it.
    if round == reining_rounds {
      for edit stray in strays { stray.leashes.clear() }
    }

    strays.retain(
      it => not it.is_within(places) or it.rods.any(rod => not is_ruled(places, rod.knots))
    )
    if strays.is_empty() { break }
    var wishes = Wishes(places.size)
    for i, node in frame.nodes {
      wishes.add_move(i, vec(0.0, 0.0), if node.is_anchored { anchor_weight } else { 1.0 })
    }

    for stray in strays {
      for leash in stray.leashes {
        move = leash.way_in(places[leash.node]) else continue
        wishes.add_move(leash.node, move, rein_weight)
      }

      for rod in stray.rods { wish_to_be_straight(edit wishes, places, rod) }
    }

    for i, move in wishes.solve() {
      places[i] += move * (longest_step / max(move.length(), longest_step))
    }
  }

  places
}

fn is_ruled(places: [Vec], knots: [Knot]) -> Bool {
  (first, last) = (places[knots[0].node], places[knots[knots.size - 1].node])
  knots.all(knot => (places[knot.node] - first).cross(direction(first, last)).abs() < 0.1)
}

// Even a line that can't reach its aim mustn't kink where something joins its side.
fn wish_to_be_straight(edit wishes: Wishes, places: [Vec], rod: Rod) {
  knots = rod.knots
  if rod.rail is some(rail) {
    across = rail.way.perpendicular()
    for knot in knots {
      off = (rail.through - places[knot.node]).dot(across)
      wishes.add([Term { point: knot.node, slope: across }], off, straight_weight)
    }

    return
  }

  [first, .., last] = knots else return
  (a, b) = (places[first.node], places[last.node])
  length = max(distance(a, b), 4.0)
  for knot in knots[1..knots.size - 1] {
    place = places[knot.node]
    kink = [
      Term { point: first.node, slope: (place - b).perpendicular() / length },
      Term { point: last.node, slope: (a - place).perpendicular() / length },
      Term { point: knot.node, slope: (b - a).perpendicular() / length },
    ]
    wishes.add(kink, -(b - a).cross(place - a) / length, straight_weight)
  }
}

// The part of a line between two knots wishes to aim at the point, and to have its length.
fn wish_to_aim(
  edit wishes: Wishes,
  places: [Vec],
  from: Knot,
  to: Knot,
  aim: Aim,
  round: Int,
  firmness: F64,
) {
  if from.node == to.node { return }
  (a, b, point) = (places[from.node], places[to.node], aim.point)
  drawn = to.drawn - from.drawn

  // Short parts are stiffer, so that a line's stretch is spread evenly along it.
  stiffness = 80.0 / max(drawn.length(), 4.0)

  away = max(distance(a.mix(b, 0.5), point), 20.0)
  swing = [
    Term { point: from.node, slope: (point - b).perpendicular() / away },
    Term { point: to.node, slope: (a - point).perpendicular() / away },
  ]
  miss = (b - a).cross(point - a) / away
  wishes.add(swing, -miss, stiffness * aim_weight(miss, round))

  along = direction(from.drawn.mix(to.drawn, 0.5), point)
  length = stretched_length(from.drawn, to.drawn, aim)
  pull = [Term { point: from.node, slope: -along }, Term { point: to.node, slope: along }]
  wishes.add(pull, length - (b - a).dot(along), stiffness * firmness)
}

// The length that a line should have toward its point, which is negative if it runs the other way.
// It's foreshortened as the point comes nearer. A line that has to swing right round shrinks on the
// way, and grows again on the other side, so that the furniture never jumps.
fn stretched_length(from: Vec, to: Vec, aim: Aim) -> F64 {
  middle = from.mix(to, 0.5)
  stretch = roominess(distance(middle, aim.point)) / roominess(distance(middle, aim.drawn_toward))
  facing = (aim.as_if else direction(from, to)).dot(direction(middle, aim.point))
  distance(from, to) * min(stretch, 2.0) * (facing * 2.0).clamp(-1.0, 1.0)
}

fn roominess(away: F64) -> F64 { (away + 10.0) / (away + 400.0) }

// Aim is asked for gently at first, and then insisted on wherever it has nearly been met. A line
// that's still well off is held back by its joints, and forcing it would crush the furniture.
fn aim_weight(miss: F64, round: Int) -> F64 {
  if round == 0 { return least_aim_weight }
  least_aim_weight + most_aim_weight / (1.0 + (miss / nearly_met).powi(2)).powi(2)
}

// A seat's knots wish strongly to keep the outline's shape, and mildly to keep its place.
fn wish_for_outline(edit wishes: Wishes, places: [Vec], knots: [Knot], outline: [Vec]) {
  for k, knot in knots {
    move = outline[knot.dot] - places[knot.node]
    wishes.add_move(knot.node, move, outline_place_weight)

    next = knots[(k + 1) % knots.size]
    change = outline[next.dot] - places[next.node] - move
    for axis in [vec(1.0, 0.0), vec(0.0, 1.0)] {
      apart = [Term { point: knot.node, slope: -axis }, Term { point: next.node, slope: axis }]
      wishes.add(apart, change.dot(axis), outline_weight)
    }
  }
}

// Spreads a line's dots evenly from each knot to the next.
fn rule_through(knots: [Knot], places: [Vec]) -> List<Dot> {
  var dots: List<Dot> = [Dot.at(places[knots[0].node])]
  for k in 1..knots.size {
    (from, to) = (knots[k - 1], knots[k])
    count = to.dot - from.dot
    for n in 1..=count {
      dots.push(Dot.at(places[from.node].mix(places[to.node], F64(n) / F64(count))))
    }
  }

  dots
}
