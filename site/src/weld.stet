// The last step before a picture is shown. Whatever the solver has proposed, this keeps the corners
// joined and leaves the fixed strokes as they were drawn.
import ./geometry { Dot }
import ./sketch { Mark, Picture, Sketch }

// How far apart two joined dots may be, across and down, in tenths of a pixel.
pub type Slack = Int where 0 <= it <= 1000

pub spec fn are_within(a: Dot, b: Dot, slack: Int) -> Bool {
  -slack <= a.x - b.x <= slack and -slack <= a.y - b.y <= slack
}

// Every joint has a hub, which is one of its own dots, and every dot of the joint that's free to
// move is within `slack` of it. If any dot of the joint is fixed, then so is the hub.
pub spec fn is_joined_up(sketch: Sketch, is_fixed: [Bool], picture: Picture, slack: Int) -> Bool {
  every a: Mark, b: Mark {
    if sketch.are_joined(a, b) {
      any hub: Mark {
        sketch.are_joined(a, hub)
          and (if is_fixed[a.stroke] or is_fixed[b.stroke] { is_fixed[hub.stroke] } else { true })
          and (is_fixed[a.stroke]
            or are_within(picture[a.stroke][a.dot], picture[hub.stroke][hub.dot], slack))
          and (is_fixed[b.stroke]
            or are_within(picture[b.stroke][b.dot], picture[hub.stroke][hub.dot], slack))
      }
    }
  }
}

// No stroke hangs clear of its corner, whether it's fixed or not. Each dot of a joint is on the
// hub's stroke, or within 20 pixels of the hub or of an earlier stroke's dot in that joint.
pub spec fn holds_together(sketch: Sketch, picture: Picture) -> Bool {
  every a: Mark, b: Mark {
    if sketch.are_joined(a, b) {
      any hub: Mark {
        sketch.are_joined(a, hub)
          and holds_on(sketch, picture, a, hub)
          and holds_on(sketch, picture, b, hub)
      }
    }
  }
}

spec fn holds_on(sketch: Sketch, picture: Picture, mark: Mark, hub: Mark) -> Bool {
  mark.stroke == hub.stroke
    or any other: Mark {
      sketch.are_joined(mark, other)
        and (other == hub or other.stroke < mark.stroke)
        and are_within(picture[mark.stroke][mark.dot], picture[other.stroke][other.dot], 200)
    }
}

pub fn weld(sketch: Sketch, is_fixed: [Bool], proposed: [List<Dot>], slack: Slack) -> Picture {
  require is_fixed.size == sketch.strokes.size and sketch.matches(proposed)

  claim sketch.matches(result)
  claim every s, stroke in sketch.strokes {
    if is_fixed[s] { result[s] == stroke.dots }
  }

  claim is_joined_up(sketch, is_fixed, result, slack)

  hubs = find_hubs(sketch, is_fixed)
  List.filled_by(sketch.strokes.size, s => {
    stroke = sketch.strokes[s]
    if is_fixed[s] { return stroke.dots }
    List.filled_by(stroke.dots.size, d => {
      joint = stroke.joints[d] else return proposed[s][d]
      hub = hubs.get(joint) else panic("every joint has a hub")
      place = if is_fixed[hub.stroke] {
        sketch.strokes[hub.stroke].dots[hub.dot]
      } else {
        proposed[hub.stroke][hub.dot]
      }

      pull_within(proposed[s][d], place, slack)
    })
  })
}

// The dot that each joint gathers round. That's its oldest fixed one, or else its oldest.
pub fn find_hubs(sketch: Sketch, is_fixed: [Bool]) -> Map<Int, Mark> {
  require is_fixed.size == sketch.strokes.size

  claim every joint, hub in result { sketch.joint_at(hub) == joint }
  claim every mark: Mark { has_hub(sketch, is_fixed, result, mark) }

  var hubs = Map<Int, Mark>()
  for s, stroke in sketch.strokes {
    invariant every joint, hub in hubs { sketch.joint_at(hub) == joint }

    for d, entry in stroke.joints {
      invariant every mark: Mark {
        if mark.stroke < s or (mark.stroke == s and mark.dot < d) {
          has_hub(sketch, is_fixed, hubs, mark)
        }
      }

      joint = entry else continue
      if hubs.get(joint) is some(hub) and (is_fixed[hub.stroke] or not is_fixed[s]) { continue }
      hubs[joint] = Mark { stroke: s, dot: d }
    }
  }

  hubs
}

spec fn has_hub(sketch: Sketch, is_fixed: [Bool], hubs: Map<Int, Mark>, mark: Mark) -> Bool {
  joint = sketch.joint_at(mark) else return true
  hubs.get(joint) is some(hub) and (is_fixed[hub.stroke] or not is_fixed[mark.stroke])
}

pub fn pull_within(dot: Dot, hub: Dot, slack: Slack) -> Dot {
  claim are_within(result, hub, slack)
  claim if are_within(dot, hub, slack) { result == dot }

  Dot { x: dot.x.clamp(hub.x - slack, hub.x + slack), y: dot.y.clamp(hub.y - slack, hub.y + slack) }
}
