// The ink as it was drawn, and the joints where its strokes meet.
import json { Json }
import ./bearing { Bearing }
import ./geometry { Dot, Shift, are_within, is_shifted_by }
import ./shapes { Shape, shape_of }

// One dot of one stroke, by their positions in their lists.
pub data Mark { stroke: Size, dot: Size }

// A vanishing point that's kept `at` a place by hand. `home` is where the strokes had put it.
pub data Pin { home: Dot, at: Dot, bearing: Bearing, landmark: Size? = none }

// A point is one of the three that a box has, an extra one that needed more strokes to be found, or
// one that was made by hand.
pub type Origin = usual | extra | made

// A vanishing point that lines have been given to, as it last showed. It keeps its number among the
// sketch's landmarks for good, whatever its place and its name.
pub data Landmark { place: Dot, bearing: Bearing, origin: Origin }

// The point that a line had before the latest change, or else the one that it fitted best.
pub type Vote = landmark(number: Size) | other

// Ties a stroke to a pin, which was at `drawn_toward` when the stroke was drawn.
pub data Hold { pin: Size, drawn_toward: Dot }

// What a stroke remembers while points are pinned. None of it counts once they aren't.
pub data UnderPins {
  // A line has one hold at most, on its own point. A seat goes by several points, so an oval has a
  // hold on each that was pinned when it was drawn.
  holds: List<Hold> = [],
  // Whether the line was given up at the latest drag.
  is_given_up: Bool = false,
  // Where the stroke's first dot was before it was moved.
  moved_from: Dot? = none,
}

// The way from one dot to another that's near it, in tenths of a pixel.
pub data Gap { x: Int, y: Int } where -200 <= x <= 200 and -200 <= y <= 200

// The gap that was left on the screen when this `dot` was drawn `onto` an earlier stroke.
pub data Tie { dot: Size, onto: Mark, gap: Gap }

// What the person has said is to become of a stroke, whatever the page would have guessed.
pub type Choice = keep | give(landmark: Size)

// `joints` has an entry for each dot. Dots that have the same number there are joined. `ties` has
// the narrowest gaps first, and is none if the stroke was saved without them.
pub data Stroke {
  dots: List<Dot>,
  joints: List<Int?>,
  ties: List<Tie>? = none,
  choice: Choice? = none,
  vote: Vote? = none,
  under_pins: UnderPins = UnderPins {},
} where dots.size >= 1 and joints.size == dots.size

// A stroke as it's saved, in the fields that older sketches have. Its holds are in `hold` or else
// in `drawn_under`.
pub data SavedStroke {
  dots: List<Dot>,
  joints: List<Int?>,
  hold: Hold? = none,
  ties: List<Tie>? = none,
  is_given_up: Bool = false,
  choice: Choice? = none,
  vote: Vote? = none,
  moved_from: Dot? = none,
  drawn_under: List<Hold> = [],
} where dots.size >= 1 and joints.size == dots.size

pub type Sketch {
  pub readonly strokes: List<Stroke> = [],
  pub readonly pins: List<Pin> = [],
  pub readonly landmarks: List<Landmark> = [],
  joints_made: Int = 0,
}
  // A number that was used twice would join two corners, however far apart.
  claim every stroke in @strokes {
    every entry in stroke.joints {
      if entry is some(joint) { joint < @joints_made }
    }
  }

pub Mark is Json
pub Pin is Json
pub Origin is Json
pub Landmark is Json
pub Vote is Json
pub Hold is Json
pub Gap is Json
pub Tie is Json
pub Choice is Json
pub SavedStroke is Json
pub Stroke is Json
pub Sketch is Json

pub Stroke is StandIn {
  fn stand_in(self) -> SavedStroke {
    UnderPins { holds, is_given_up, moved_from } = @under_pins
    SavedStroke {
      dots: @dots,
      joints: @joints,
      hold: if holds.size == 1 { holds[0] } else { none },
      ties: @ties,
      is_given_up,
      choice: @choice,
      vote: @vote,
      moved_from,
      drawn_under: if holds.size == 1 { [] } else { holds },
    }
  }

  fn from_stand_in(take saved: SavedStroke) -> Stroke? {
    SavedStroke { dots, joints, hold, ties, is_given_up, choice, vote, moved_from, drawn_under } =
      take saved
    holds: List<Hold> = if hold is some(own) { [own] } else { drawn_under }
    Stroke {
      dots,
      joints,
      ties,
      choice,
      vote,
      under_pins: UnderPins { holds, is_given_up, moved_from },
    }
  }
}

pub proof fn saving_loses_nothing(stroke: Stroke) {
  claim Stroke.from_stand_in(stroke.stand_in()) == stroke
}

// Where each dot of each stroke is shown.
pub type Picture = List<List<Dot>>

pub fn UnderPins.hold_on(self, pin: Size?) -> Hold? { @holds.first_where(hold => hold.pin == pin) }

pub fn Gap.between(from: Dot, to: Dot) -> Gap? {
  if are_within(from, to, 200) { Gap { x: to.x - from.x, y: to.y - from.y } } else { none }
}

// Whether the dots are no farther apart than this, across or down.
pub spec fn Gap.spans(self, a: Dot, b: Dot) -> Bool {
  (a.x - b.x).abs() <= @x.abs() and (a.y - b.y).abs() <= @y.abs()
}

// The nearest place to `dot` that's no farther than this from `lead`.
pub fn Gap.pull(self, dot: Dot, lead: Dot) -> Dot {
  claim @spans(result, lead)
  claim if @spans(dot, lead) { result == dot }

  (across, down) = (@x.abs(), @y.abs())
  Dot {
    x: dot.x.clamp(lead.x - across, lead.x + across),
    y: dot.y.clamp(lead.y - down, lead.y + down),
  }
}

pub fn Sketch.new() -> Sketch { Sketch {} }

pub fn Sketch.ink(self) -> Picture { @strokes.map(stroke => stroke.dots) }

// The numbers of the strokes that are wanted, in the order that they were drawn.
pub fn Sketch.strokes_where(self, is_wanted: fn(Size) -> Bool) -> List<Size> {
  claim every stroke in result { stroke < @strokes.size and is_wanted(stroke) }
  claim every stroke in 0..@strokes.size { not is_wanted(stroke) or result.has(stroke) }

  var strokes = List<Size>()
  for stroke in 0..@strokes.size {
    if is_wanted(stroke) { strokes.push(stroke) }
  }

  strokes
}

pub fn Sketch.ink_at(self, mark: Mark) -> Dot { @strokes[mark.stroke].dots[mark.dot] }

// Whether the picture has a place for every dot, and no others.
pub fn Sketch.matches(self, picture: [List<Dot>]) -> Bool {
  claim result
    == (picture.size == @strokes.size
      and every s, stroke in @strokes { picture[s].size == stroke.dots.size })

  if picture.size != @strokes.size { return false }
  for s, stroke in @strokes {
    if picture[s].size != stroke.dots.size { return false }
  }

  true
}

pub fn Sketch.has(self, mark: Mark) -> Bool {
  mark.stroke < @strokes.size and mark.dot < @strokes[mark.stroke].dots.size
}

pub fn Sketch.joint_at(self, mark: Mark) -> Int? {
  if @has(mark) { @strokes[mark.stroke].joints[mark.dot] } else { none }
}

pub fn Sketch.are_joined(self, a: Mark, b: Mark) -> Bool {
  @joint_at(a) is not none and @joint_at(a) == @joint_at(b)
}

// Whether both ends of the stroke are in one joint.
pub fn Sketch.is_tied_shut(self, stroke: Size) -> Bool {
  @are_joined(Mark { stroke, dot: 0 }, Mark { stroke, dot: @strokes[stroke].dots.size - 1 })
}

// The landmark that a stroke has been given to.
pub fn Sketch.given_to(self, stroke: Size) -> Size? {
  if @strokes.get(stroke)?.choice is some(:give(landmark)) { landmark } else { none }
}

pub fn Sketch.votes_for(self, stroke: Size, landmark: Size) -> Bool {
  @strokes[stroke].vote == some(:landmark(landmark))
}

// The others are only kept for their numbers.
pub fn Sketch.landmarks_in_use(self) -> List<Size> {
  List
    .filled_by(@landmarks.size, it => Size(it))
    .filter(it => @strokes.any(stroke => stroke.choice == some(:give(it))))
}

// A stroke that's kept as drawn counts as a doodle.
pub fn Sketch.shape(self, stroke: Size) -> Shape {
  claim if @is_tied_shut(stroke) { result is not :line(_) }
  claim if @strokes[stroke].choice is some(:keep) { result is :doodle }

  if @strokes[stroke].choice is some(:keep) { :doodle } else { @drawn_shape(stroke) }
}

pub fn Sketch.shapes(self) -> List<Shape> { List.filled_by(@strokes.size, s => @shape(s)) }

// A line that's tied shut counts as a doodle, since straightening it would leave only a dot.
pub fn Sketch.drawn_shape(self, stroke: Size) -> Shape {
  claim if @is_tied_shut(stroke) { result is not :line(_) }

  shape = shape_of(@strokes[stroke].dots)
  if shape is :line(_) and @is_tied_shut(stroke) { :doodle } else { shape }
}

// The strokes' `shapes`, with each line where it was before it was moved.
pub fn Sketch.unmoved(self, shapes: [Shape]) -> List<Shape> {
  claim result.size == shapes.size
  claim every s, shape in shapes {
    identical(result[s], shape)
      or (@strokes[s].under_pins.moved_from is not none
        and shape is :line(_)
        and result[s] is :line(_))
  }

  List.filled_by(shapes.size, s => {
    Stroke { dots, under_pins, .. } = @strokes[s]
    if shapes[s] is :line(_)
        and under_pins.moved_from is some(start)
        and shape_of(dots.map(dot => dot.moved_as(dots[0], start))) is :line(line) {
      return Shape.line(line)
    }

    shapes[s]
  })
}

// Whether no dot of the group is joined to one outside it.
pub spec fn Sketch.keeps_apart(self, group: Set<Mark>) -> Bool {
  every a: Mark, b: Mark {
    if @are_joined(a, b) { group.has(a) == group.has(b) }
  }
}

// Adds a stroke, and joins each pair of `contacts`.
pub fn Sketch.add(edit self, dots: [Dot], contacts: [(Mark, Mark)], ties: [Tie] = []) {
  require dots.size >= 1

  claim @strokes.size == old @strokes.size + 1 and @strokes[old @strokes.size].dots == dots
  claim @strokes[old @strokes.size].ties is some(kept) and kept == ties
  claim every s, stroke in old @strokes { differs_only_in_joints(@strokes[s], stroke) }
  claim every (a, b) in contacts {
    if @has(a) and @has(b) { @are_joined(a, b) }
  }

  claim every a: Mark, b: Mark {
    if (old self).are_joined(a, b) { @are_joined(a, b) }
  }

  // Nothing else is joined. Any dots that were apart from the rest still are, unless a contact
  // leads out of them.
  claim every group: Set<Mark> {
    if (old self).keeps_apart(group) and every (a, b) in contacts { group.has(a) == group.has(b) } {
      @keeps_apart(group)
    }
  }

  claim every dot: Size {
    mark = Mark { stroke: old @strokes.size, dot }
    @joint_at(mark) is none or any (a, b) in contacts { a == mark or b == mark }
  }

  @strokes.push(Stroke { dots, joints: List.filled(dots.size, none), ties: ties.list() })
  for (a, b) in contacts {
    if @has(a) and @has(b) { @join(a, b) }
  }
}

pub spec fn differs_only_in_joints(a: Stroke, b: Stroke) -> Bool {
  (a.dots, a.ties, a.choice, a.vote, a.under_pins)
    == (b.dots, b.ties, b.choice, b.vote, b.under_pins)
}

pub spec fn keeps_choices(before: Sketch, after: Sketch) -> Bool {
  after.strokes.size == before.strokes.size
    and every s, stroke in after.strokes { stroke.choice == before.strokes[s].choice }
}

// Whatever was joined to either mark becomes part of the new joint.
fn Sketch.join(edit self, a: Mark, b: Mark) {
  require @has(a) and @has(b)

  claim @strokes.size == old @strokes.size
  claim every s, stroke in old @strokes { differs_only_in_joints(@strokes[s], stroke) }
  claim @are_joined(a, b)
  claim every c: Mark, d: Mark {
    if (old self).are_joined(c, d) { @are_joined(c, d) }
  }

  claim every group: Set<Mark> {
    if (old self).keeps_apart(group) and group.has(a) == group.has(b) { @keeps_apart(group) }
  }

  claim every c: Mark {
    if c != a and c != b and (old self).joint_at(c) is none { @joint_at(c) is none }
  }

  (at_a, at_b, joint) = (@joint_at(a), @joint_at(b), @joints_made)
  @joints_made += 1
  @strokes = @strokes.map(stroke => Stroke {
    ..stroke,
    joints: stroke.joints.map(it => if it is not none and (it == at_a or it == at_b) {
      some(joint)
    } else {
      it
    }),
  })

  @strokes[a.stroke].joints[a.dot] = joint
  @strokes[b.stroke].joints[b.dot] = joint
}

// Whether the `strokes` can be moved that far without passing the edge of the paper.
pub fn Sketch.has_room(self, strokes: [Size], by: Shift) -> Bool {
  claim result == every s, stroke in @strokes {
    not strokes.has(s) or every dot in stroke.dots { dot.has_room(by) }
  }

  for s, stroke in @strokes {
    if strokes.has(s) and not stroke.dots.all(dot => dot.has_room(by)) { return false }
  }

  true
}

// Whether none of the `strokes` is joined to a stroke that isn't among them.
pub spec fn Sketch.are_whole_pieces(self, strokes: [Size]) -> Bool {
  every a: Mark, b: Mark {
    if @are_joined(a, b) { strokes.has(a.stroke) == strokes.has(b.stroke) }
  }
}

// Shifts the ink of the `moved` strokes, and notes where they were.
pub fn Sketch.move(edit self, moved: [Size], by: Shift) {
  proved require @has_room(moved, by) and @are_whole_pieces(moved)

  claim @strokes.size == old @strokes.size and @pins == old @pins
  claim every s, before in old @strokes {
    is_shifted_by(before.dots, @strokes[s].dots, if moved.has(s) { by } else { Shift {} })
      and @strokes[s] == Stroke { ..before, dots: @strokes[s].dots }.with_moved_from(
        @strokes[s].under_pins.moved_from
      )
  }

  for s, edit stroke in @strokes {
    if not moved.has(s) { continue }
    stroke.under_pins.moved_from = stroke.under_pins.moved_from else stroke.dots[0]
    stroke.dots = stroke.dots.map(dot => dot.shifted(by.x, by.y))
  }
}

pub spec fn Stroke.with_moved_from(self, moved_from: Dot?) -> Stroke {
  Stroke { ..self, under_pins: UnderPins { ..@under_pins, moved_from } }
}

pub fn Sketch.travel_of(self, stroke: Size) -> Shift {
  Stroke { dots, under_pins, .. } = @strokes[stroke]
  Shift.between(under_pins.moved_from else dots[0], dots[0])
}

// From now on, all but the `spared` strokes count as if they had been drawn where they are.
pub fn Sketch.forget_moves(edit self, spared: [Size] = []) {
  claim @strokes.size == old @strokes.size and @pins == old @pins
  claim every s, before in old @strokes {
    @strokes[s] == if spared.has(s) { before } else { before.with_moved_from(none) }
  }

  for s, edit stroke in @strokes {
    if not spared.has(s) { stroke.under_pins.moved_from = none }
  }
}

// Replaces the pins, and all that each stroke remembers under them. That touches no ink or joint.
pub fn Sketch.set_pins(edit self, take pins: List<Pin>, under_pins: [UnderPins]) {
  require under_pins.size == @strokes.size

  claim @strokes.size == old @strokes.size and @pins == old pins
  claim every s, stroke in old @strokes {
    @strokes[s] == Stroke { ..stroke, under_pins: under_pins[s] }
  }

  @pins = pins
  for s, edit stroke in @strokes { stroke.under_pins = under_pins[s] }
}

// A stroke starts afresh with each choice, and remembers only the holds that it's given.
pub fn Sketch.choose(edit self, chosen: [Size], choice: Choice?, holds_of: fn(Size) -> List<Hold>) {
  claim @strokes.size == old @strokes.size and @pins == old @pins
  claim every s, before in old @strokes {
    under_pins = UnderPins { holds: @strokes[s].under_pins.holds }
    @strokes[s] == if chosen.has(s) { Stroke { ..before, choice, under_pins } } else { before }
  }

  for s, edit stroke in @strokes {
    if not chosen.has(s) { continue }
    stroke.choice = choice
    stroke.under_pins = UnderPins { holds: holds_of(s) }
  }
}

// Returns the new landmark's number. If its point is pinned, that's by `pin`.
pub fn Sketch.add_landmark(edit self, landmark: Landmark, pin: Size?) -> Size {
  claim result == old @landmarks.size
  claim @strokes == old @strokes and @pins.size == old @pins.size

  number = @landmarks.size
  @landmarks.push(landmark)
  if pin is some(it) { @pins[it].landmark = number }
  number
}

pub fn Sketch.update_landmarks(edit self, take landmarks: List<Landmark>, votes: [Vote?]) {
  require landmarks.size == @landmarks.size and votes.size == @strokes.size

  claim @strokes.size == old @strokes.size and @pins == old @pins
  claim every s, stroke in old @strokes { @strokes[s] == Stroke { ..stroke, vote: votes[s] } }

  @landmarks = landmarks
  for s, edit stroke in @strokes { stroke.vote = votes[s] }
}

// The other strokes keep their ink, their joints and the gaps between them.
pub fn Sketch.erase(edit self, stroke: Int) {
  require 0 <= stroke < @strokes.size

  claim @strokes.size == old @strokes.size - 1
  claim every s, after in @strokes {
    after == Stroke { ..(old @strokes)[if s < stroke { s } else { s + 1 }], ties: after.ties }
  }

  claim every s, after in @strokes {
    are_ties_left((old @strokes)[if s < stroke { s } else { s + 1 }].ties, after.ties, stroke)
  }

  _ = @strokes.remove(stroke)
  for edit other in @strokes { other.ties = other.ties.map(ties => ties_left(ties, stroke)) }
}

// Only the ties onto the `erased` stroke have gone. The rest keep their order, their gaps and the
// dots that they were drawn onto.
spec fn are_ties_left(before: List<Tie>?, after: List<Tie>?, erased: Int) -> Bool {
  ties = before else return after is none
  kept = ties.filter(tie => tie.onto.stroke != erased)
  after is some(left) and left.size == kept.size and every i, tie in left {
    (tie.dot, tie.gap, tie.onto.dot) == (kept[i].dot, kept[i].gap, kept[i].onto.dot)
      and kept[i].onto.stroke == tie.onto.stroke + (if tie.onto.stroke < erased { 0 } else { 1 })
  }
}

fn ties_left(ties: [Tie], erased: Size) -> List<Tie> {
  ties.filter(tie => tie.onto.stroke != erased).map(tie => {
    if tie.onto.stroke <= erased { return tie }
    Tie { ..tie, onto: Mark { ..tie.onto, stroke: tie.onto.stroke - 1 } }
  })
}

test "a held line is saved in the form that earlier versions of the page read" {
  text = `{"dots":[{"x":0,"y":0},{"x":0,"y":900}],"joints":[null,null],`
    + `"hold":{"pin":1,"drawn_toward":{"x":5,"y":6}},"is_given_up":false,"drawn_under":[]}`
  expect json.encode(json.decode<Stroke>(text)) == text
}

test "a saved sketch is refused if its next joint would take a number that's in use" {
  strokes = `[{"dots": [{"x": 0, "y": 0}], "joints": [4]}]`
  opens = [4, 5].map(
    made => json.try_decode<Sketch>("\{\"strokes\": {strokes}, \"joints_made\": {made}}")
      is not none
  )
  expect opens == [false, true]
}
