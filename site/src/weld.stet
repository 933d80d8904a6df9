// The last step before a picture is shown. Whatever the solver has proposed, this keeps the corners
// joined, and leaves the fixed strokes as they were drawn or takes them along with their corners.
import ./following {
  Corners, are_followers, follow, hangs_on, is_drawn_on, keeps_gaps, keeps_shape, near,
}
import ./geometry { Dot, are_within }
import ./sketch { Mark, Picture, Sketch }

// How far apart two joined dots may be, across and down, in tenths of a pixel.
pub type Slack = Int where 0 <= it <= 1000

// Every joint has a hub, which is one of its own dots, and every dot of the joint that isn't fixed
// is within `slack` of it. If any dot of the joint is fixed and doesn't follow, so is the hub.
pub spec fn is_joined_up(
  sketch: Sketch,
  is_fixed: [Bool],
  follows: [Bool],
  picture: Picture,
  slack: Slack,
) -> Bool {
  every a: Mark, b: Mark {
    if sketch.are_joined(a, b) {
      any hub: Mark {
        sketch.are_joined(a, hub)
          and (if [a, b].any(it => is_fixed[it.stroke] and not follows[it.stroke]) {
            is_fixed[hub.stroke] and not follows[hub.stroke]
          } else {
            true
          })
          and (is_fixed[a.stroke]
            or are_within(picture[a.stroke][a.dot], picture[hub.stroke][hub.dot], slack))
          and (is_fixed[b.stroke]
            or are_within(picture[b.stroke][b.dot], picture[hub.stroke][hub.dot], slack))
      }
    }
  }
}

// No stroke hangs clear of its corner, whether it's fixed or not. Each dot of a joint is on the
// hub's stroke, or within 20 pixels of the hub or of an earlier stroke's dot in that joint.
pub spec fn holds_together(sketch: Sketch, picture: Picture) -> Bool {
  every a: Mark, b: Mark {
    if sketch.are_joined(a, b) {
      any hub: Mark {
        sketch.are_joined(a, hub)
          and holds_on(sketch, picture, a, hub)
          and holds_on(sketch, picture, b, hub)
      }
    }
  }
}

spec fn holds_on(sketch: Sketch, picture: Picture, mark: Mark, hub: Mark) -> Bool {
  mark.stroke == hub.stroke or any other: Mark {
    sketch.are_joined(mark, other)
      and (other == hub or other.stroke < mark.stroke)
      and are_within(picture[mark.stroke][mark.dot], picture[other.stroke][other.dot], 200)
  }
}

// A dot is where it was proposed, or is pulled no farther than it has to be toward a dot that it's
// joined to, and that one isn't on a later follower.
spec fn is_let_be(
  sketch: Sketch,
  follows: [Bool],
  proposed: [List<Dot>],
  picture: Picture,
  slack: Slack,
  mark: Mark,
) -> Bool {
  (wanted, place) = (proposed[mark.stroke][mark.dot], picture[mark.stroke][mark.dot])
  place == wanted or any hub: Mark {
    sketch.are_joined(mark, hub)
      and (hub.stroke <= mark.stroke or not follows[hub.stroke])
      and place == pull_within(wanted, picture[hub.stroke][hub.dot], slack)
  }
}

pub fn weld(
  sketch: Sketch,
  is_fixed: [Bool],
  follows: [Bool],
  proposed: [List<Dot>],
  slack: Slack,
) -> Picture {
  require is_fixed.size == sketch.strokes.size and sketch.matches(proposed)
  proved require are_followers(sketch, is_fixed, follows)

  claim sketch.matches(result)
  claim every s in 0..result.size {
    if is_fixed[s] { is_as_drawn(sketch, follows, result, s) }
  }

  claim is_joined_up(sketch, is_fixed, follows, result, slack)
  claim if slack <= near { holds_together(sketch, result) }

  // No dot is moved on account of a later follower.
  claim every mark: Mark {
    if sketch.has(mark) and not is_fixed[mark.stroke] {
      is_let_be(sketch, follows, proposed, result, slack, mark)
    }
  }

  is_still = List.filled_by(is_fixed.size, s => is_fixed[s] and not follows[s])
  (hubs, corners) = (find_hubs(sketch, is_still), Corners.of(sketch))
  var picture: Picture = []
  for s, stroke in sketch.strokes {
    invariant picture.size == s
      and every t in 0..s { picture[t].size == sketch.strokes[t].dots.size }
    invariant every t in 0..s {
      if is_fixed[t] { is_as_drawn(sketch, follows, picture, t) }
    }

    invariant every mark: Mark {
      if mark.stroke < s
          and not is_fixed[mark.stroke]
          and sketch.joint_at(mark) is some(joint)
          and hubs.get(joint) is some(hub) {
        place = if is_still[hub.stroke] { sketch.ink_at(hub) } else { picture[hub.stroke][hub.dot] }
        are_within(picture[mark.stroke][mark.dot], place, slack)
      }
    }

    invariant every mark: Mark {
      if mark.stroke < s and sketch.has(mark) and not is_fixed[mark.stroke] {
        wanted = proposed[mark.stroke][mark.dot]
        picture[mark.stroke][mark.dot]
          == if sketch.joint_at(mark) is some(joint) and hubs.get(joint) is some(hub) {
            pull_within(
              wanted,
              if is_still[hub.stroke] { sketch.ink_at(hub) } else { picture[hub.stroke][hub.dot] },
              slack,
            )
          } else {
            wanted
          }
      }
    }

    dots = if is_still[s] {
      stroke.dots
    } else if is_fixed[s] {
      follow(sketch, corners, picture, s)
    } else {
      List.filled_by(stroke.dots.size, d => {
        joint = stroke.joints[d] else return proposed[s][d]
        hub = hubs.get(joint) else panic("every joint has a hub")
        place = if is_still[hub.stroke] {
          sketch.ink_at(hub)
        } else if hub.stroke < s {
          picture[hub.stroke][hub.dot]
        } else {
          proposed[s][hub.dot]
        }

        pull_within(proposed[s][d], place, slack)
      })
    }

    picture.push(dots)
  }

  picture
}

// The picture with all its wobble. That's the ink, with each follower taken along to its corners.
pub fn as_drawn(sketch: Sketch, is_fixed: [Bool], follows: [Bool]) -> Picture {
  proved require are_followers(sketch, is_fixed, follows)

  claim sketch.matches(result) and holds_together(sketch, result)
  claim every s in 0..result.size { is_as_drawn(sketch, follows, result, s) }

  corners = Corners.of(sketch)
  var picture: Picture = []
  for s, stroke in sketch.strokes {
    invariant picture.size == s
      and every t in 0..s { picture[t].size == sketch.strokes[t].dots.size }
    invariant every t in 0..s { is_as_drawn(sketch, follows, picture, t) }

    picture.push(if follows[s] { follow(sketch, corners, picture, s) } else { stroke.dots })
  }

  picture
}

spec fn is_as_drawn(sketch: Sketch, follows: [Bool], picture: Picture, stroke: Size) -> Bool {
  if not follows[stroke] { return picture[stroke] == sketch.strokes[stroke].dots }
  (picture[stroke] == sketch.strokes[stroke].dots or not is_drawn_on(sketch, picture, stroke))
    and keeps_gaps(sketch, picture, stroke, picture[stroke])
    and keeps_shape(sketch, stroke, picture[stroke])
    and every dot, place in picture[stroke] {
      hangs_on(sketch, picture, Mark { stroke, dot }, place)
    }
}

// The dot that each joint gathers round. That's its oldest fixed one, or else its oldest.
pub fn find_hubs(sketch: Sketch, is_fixed: [Bool]) -> Map<Int, Mark> {
  require is_fixed.size == sketch.strokes.size

  claim every joint, hub in result { sketch.joint_at(hub) == joint }
  claim every mark: Mark { has_hub(sketch, is_fixed, result, mark) }

  var hubs = Map<Int, Mark>()
  for s, stroke in sketch.strokes {
    invariant every joint, hub in hubs { sketch.joint_at(hub) == joint and hub.stroke < s }

    for d, entry in stroke.joints {
      invariant every mark: Mark {
        if mark.stroke < s or (mark.stroke == s and mark.dot < d) {
          has_hub(sketch, is_fixed, hubs, mark)
        }
      }

      joint = entry else continue
      if hubs.get(joint) is some(hub) and (is_fixed[hub.stroke] or not is_fixed[s]) { continue }
      hubs[joint] = Mark { stroke: s, dot: d }
    }
  }

  hubs
}

spec fn has_hub(sketch: Sketch, is_fixed: [Bool], hubs: Map<Int, Mark>, mark: Mark) -> Bool {
  joint = sketch.joint_at(mark) else return true
  hubs.get(joint) is some(hub)
    and (is_fixed[hub.stroke] or (not is_fixed[mark.stroke] and hub.stroke <= mark.stroke))
}

pub fn pull_within(dot: Dot, hub: Dot, slack: Slack) -> Dot {
  claim are_within(result, hub, slack)
  claim if are_within(dot, hub, slack) { result == dot }

  Dot { x: dot.x.clamp(hub.x - slack, hub.x + slack), y: dot.y.clamp(hub.y - slack, hub.y + slack) }
}
