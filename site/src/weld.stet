// The last step before a picture is shown. Whatever the solver has proposed, this keeps the corners
// joined, and leaves the fixed strokes as they were drawn or takes them along with their corners.
import ./following {
  Corners, enough_follow, follow, hangs_on, is_before, is_drawn_on, keeps_gaps, keeps_shape,
  must_keep, near, tie_to_keep,
}
import ./geometry { Dot, are_within }
import ./sketch { Mark, Picture, Sketch, Tie }

// How far apart two joined dots may be, across and down, in tenths of a pixel.
pub type Slack = Int where 0 <= it <= 1000

// Every joint has a hub, which is one of its own dots, and every dot of the joint that isn't fixed
// is within `slack` of it. If any dot of the joint is fixed and doesn't follow, so is the hub.
pub spec fn is_joined_up(
  sketch: Sketch,
  is_fixed: [Bool],
  follows: [Bool],
  picture: Picture,
  slack: Slack,
) -> Bool {
  every a: Mark, b: Mark {
    if sketch.are_joined(a, b) {
      any hub: Mark {
        sketch.are_joined(a, hub)
          and (if [a, b].any(it => is_fixed[it.stroke] and not follows[it.stroke]) {
            is_fixed[hub.stroke] and not follows[hub.stroke]
          } else {
            true
          })
          and (is_fixed[a.stroke]
            or are_within(picture[a.stroke][a.dot], picture[hub.stroke][hub.dot], slack))
          and (is_fixed[b.stroke]
            or are_within(picture[b.stroke][b.dot], picture[hub.stroke][hub.dot], slack))
      }
    }
  }
}

// No stroke hangs clear of its corner, whether it's fixed or not. Each dot of a joint is on the
// hub's stroke, or within 20 pixels of the hub or of an earlier stroke's dot in that joint.
pub spec fn holds_together(sketch: Sketch, picture: Picture) -> Bool {
  every a: Mark, b: Mark {
    if sketch.are_joined(a, b) {
      any hub: Mark {
        sketch.are_joined(a, hub)
          and holds_on(sketch, picture, a, hub)
          and holds_on(sketch, picture, b, hub)
      }
    }
  }
}

spec fn holds_on(sketch: Sketch, picture: Picture, mark: Mark, hub: Mark) -> Bool {
  mark.stroke == hub.stroke or any other: Mark {
    sketch.are_joined(mark, other)
      and (other == hub or other.stroke < mark.stroke)
      and are_within(picture[mark.stroke][mark.dot], picture[other.stroke][other.dot], 200)
  }
}

// A dot is where it was proposed, or is pulled no farther than it has to be toward a dot that it's
// joined to, and that one isn't on a follower.
spec fn is_let_be(
  sketch: Sketch,
  follows: [Bool],
  proposed: [List<Dot>],
  picture: Picture,
  slack: Slack,
  mark: Mark,
) -> Bool {
  (wanted, place) = (proposed[mark.stroke][mark.dot], picture[mark.stroke][mark.dot])
  place == wanted or any hub: Mark {
    sketch.are_joined(mark, hub)
      and not follows[hub.stroke]
      and place == pull_within(wanted, picture[hub.stroke][hub.dot], slack)
  }
}

// No dot of the stroke has a wider gap than was left, across or down, from what it was drawn onto.
pub spec fn keeps_close(sketch: Sketch, is_fixed: [Bool], picture: Picture, stroke: Size) -> Bool {
  every mark: Mark, tie: Tie {
    if mark.stroke == stroke and must_keep(sketch, is_fixed, mark, tie) {
      tie.gap.spans(picture[stroke][mark.dot], picture[tie.onto.stroke][tie.onto.dot])
    }
  }
}

// Fixed strokes are as drawn, corners are joined, and no follower has widened its gaps.
pub spec fn is_welded(
  sketch: Sketch,
  is_fixed: [Bool],
  follows: [Bool],
  picture: Picture,
  slack: Slack,
) -> Bool {
  sketch.matches(picture)
    and (every s in 0..picture.size { not is_fixed[s] or is_as_drawn(sketch, follows, picture, s) })
    and is_joined_up(sketch, is_fixed, follows, picture, slack)
    and (slack > near or holds_together(sketch, picture))
    and every s in 0..picture.size {
      if follows[s] and not is_fixed[s] { keeps_close(sketch, is_fixed, picture, s) }
    }
}

pub fn weld(
  sketch: Sketch,
  is_fixed: [Bool],
  follows: [Bool],
  proposed: [List<Dot>],
  slack: Slack,
) -> Picture {
  require is_fixed.size == sketch.strokes.size and sketch.matches(proposed)
  proved require enough_follow(sketch, is_fixed, follows)

  claim is_welded(sketch, is_fixed, follows, result, slack)

  // A stroke that doesn't follow is never moved on account of one that does.
  claim every mark: Mark {
    if sketch.has(mark) and not is_fixed[mark.stroke] and not follows[mark.stroke] {
      is_let_be(sketch, follows, proposed, result, slack, mark)
    }
  }

  is_still = List.filled_by(is_fixed.size, s => is_fixed[s] and not follows[s])
  (hubs, corners) = (find_hubs(sketch, is_still), Corners.of(sketch))
  var picture: Picture = []
  for s, stroke in sketch.strokes {
    invariant picture.size == s
      and every t in 0..s { picture[t].size == sketch.strokes[t].dots.size }
    invariant every t in 0..s {
      if is_fixed[t] { is_as_drawn(sketch, follows, picture, t) }
    }

    invariant every mark: Mark {
      if mark.stroke < s and sketch.has(mark) and not is_fixed[mark.stroke] {
        (wanted, shown) = (proposed[mark.stroke][mark.dot], picture[mark.stroke][mark.dot])
        if sketch.joint_at(mark) is some(joint) and hubs.get(joint) is some(hub) {
          place = if is_still[hub.stroke] {
            sketch.ink_at(hub)
          } else {
            picture[hub.stroke][hub.dot]
          }

          are_within(shown, place, slack)
            and (follows[mark.stroke] or shown == pull_within(wanted, place, slack))
        } else {
          shown == wanted
        }
      }
    }

    invariant every t in 0..s {
      if follows[t] and not is_fixed[t] { keeps_close(sketch, is_fixed, picture, t) }
    }

    dots = if is_still[s] {
      stroke.dots
    } else if is_fixed[s] {
      follow(sketch, corners, picture, s)
    } else {
      gather(sketch, corners, hubs, is_fixed, follows, picture, proposed[s], slack)
    }

    picture.push(dots)
  }

  prove every mark: Mark, hub: Mark {
    if is_hub_of(sketch, hubs, hub, mark) {
      sketch.are_joined(mark, hub)
        and (follows[mark.stroke] or not follows[hub.stroke])
        and (not is_fixed[mark.stroke] or holds_on(sketch, picture, mark, hub))
    }
  } by {
    hub_leads(sketch, is_fixed, follows, hubs, picture, mark, hub)
  }

  prove every mark: Mark, hub: Mark {
    if slack <= near and is_hub_of(sketch, hubs, hub, mark) { holds_on(sketch, picture, mark, hub) }
  }

  proof if slack <= near { hubs_hold(sketch, hubs, picture) }
  proof hubs_let_be(sketch, is_fixed, follows, hubs, proposed, picture, slack)

  picture
}

// The stroke that comes after those in `picture`, with each joined dot brought near to its hub.
fn gather(
  sketch: Sketch,
  corners: Corners,
  hubs: Map<Int, Mark>,
  is_fixed: [Bool],
  follows: [Bool],
  picture: [List<Dot>],
  proposed: [Dot],
  slack: Slack,
) -> List<Dot> {
  proved require corners.are_of(sketch) and enough_follow(sketch, is_fixed, follows)
  proved require are_hubs(sketch, is_fixed, follows, hubs)
  proved require picture.size < sketch.strokes.size
    and proposed.size == sketch.strokes[picture.size].dots.size
  proved require every s, dots in picture { dots.size == sketch.strokes[s].dots.size }

  claim result.size == proposed.size
  claim every dot, shown in result {
    mark = Mark { stroke: picture.size, dot }
    if sketch.joint_at(mark) is some(joint) and hubs.get(joint) is some(hub) {
      place = hub_place(sketch, is_fixed, follows, picture, proposed, hub)
      are_within(shown, place, slack)
        and (shown == pull_within(proposed[dot], place, slack)
          or (follows[mark.stroke] and hub != mark))
    } else {
      shown == proposed[dot]
    }
  }

  claim every mark: Mark, tie: Tie {
    if mark.stroke == picture.size
        and follows[mark.stroke]
        and must_keep(sketch, is_fixed, mark, tie)
        and sketch.joint_at(mark) is some(joint)
        and hubs.get(joint) is some(hub) {
      lead = picture[tie.onto.stroke][tie.onto.dot]
      (hub == tie.onto or not is_fixed[tie.onto.stroke])
        and (tie.gap.spans(result[mark.dot], lead)
          or not are_within(
            lead,
            hub_place(sketch, is_fixed, follows, picture, proposed, hub),
            slack,
          ))
    }
  }

  // A fixed dot that began a joint by itself is its hub.
  prove every mark: Mark, tie: Tie, hub: Mark {
    if must_keep(sketch, is_fixed, mark, tie)
        and is_fixed[tie.onto.stroke]
        and is_hub_of(sketch, hubs, hub, mark) {
      hub == tie.onto
    }
  }

  stroke = picture.size
  List.filled_by(proposed.size, dot => {
    joint = sketch.strokes[stroke].joints[dot] else return proposed[dot]
    hub = hubs.get(joint) else panic("every joint has a hub")

    // What a follower was drawn onto may have been pulled away from where it was proposed.
    var wanted = proposed[dot]
    if follows[stroke]
        and tie_to_keep(sketch, corners, is_fixed, Mark { stroke, dot }) is some(tie) {
      wanted = tie.gap.pull(wanted, picture[tie.onto.stroke][tie.onto.dot])
    }

    pull_within(wanted, hub_place(sketch, is_fixed, follows, picture, proposed, hub), slack)
  })
}

// Where a hub will show. `next` is the proposal for the stroke after those in `picture`.
fn hub_place(
  sketch: Sketch,
  is_fixed: [Bool],
  follows: [Bool],
  picture: [List<Dot>],
  next: [Dot],
  hub: Mark,
) -> Dot {
  if is_fixed[hub.stroke] and not follows[hub.stroke] { return sketch.ink_at(hub) }
  if hub.stroke < picture.size { picture[hub.stroke][hub.dot] } else { next[hub.dot] }
}

// Each joint's hub is one of its dots. It's on the oldest stroke there that never moves, or if
// there's none, on the oldest.
spec fn are_hubs(sketch: Sketch, is_fixed: [Bool], follows: [Bool], hubs: Map<Int, Mark>) -> Bool {
  every mark: Mark {
    if sketch.joint_at(mark) is some(joint) {
      hubs.get(joint) is some(hub)
        and sketch.joint_at(hub) == joint
        and if is_fixed[mark.stroke] and not follows[mark.stroke] {
          is_fixed[hub.stroke] and not follows[hub.stroke] and hub.stroke <= mark.stroke
        } else {
          (is_fixed[hub.stroke] and not follows[hub.stroke]) or hub.stroke <= mark.stroke
        }
    }
  }
}

// The picture with all its wobble. That's the ink, with each follower taken along to its corners.
pub fn as_drawn(sketch: Sketch, is_fixed: [Bool], follows: [Bool]) -> Picture {
  proved require enough_follow(sketch, is_fixed, follows)

  claim sketch.matches(result) and holds_together(sketch, result)
  claim every s in 0..result.size { is_as_drawn(sketch, follows, result, s) }

  corners = Corners.of(sketch)
  var picture: Picture = []
  for s, stroke in sketch.strokes {
    invariant picture.size == s
      and every t in 0..s { picture[t].size == sketch.strokes[t].dots.size }
    invariant every t in 0..s { is_as_drawn(sketch, follows, picture, t) }

    picture.push(if follows[s] { follow(sketch, corners, picture, s) } else { stroke.dots })
  }

  picture
}

spec fn is_as_drawn(sketch: Sketch, follows: [Bool], picture: Picture, stroke: Size) -> Bool {
  if not follows[stroke] { return picture[stroke] == sketch.strokes[stroke].dots }
  (picture[stroke] == sketch.strokes[stroke].dots or not is_drawn_on(sketch, picture, stroke))
    and keeps_gaps(sketch, picture, stroke, picture[stroke])
    and keeps_shape(sketch, stroke, picture[stroke])
    and every dot, place in picture[stroke] {
      hangs_on(sketch, picture, Mark { stroke, dot }, place)
    }
}

// The dot that each joint gathers round. That's its oldest on an anchor, which is a stroke that the
// caller won't move, or else its oldest.
pub fn find_hubs(sketch: Sketch, is_anchor: [Bool]) -> Map<Int, Mark> {
  require is_anchor.size == sketch.strokes.size

  claim every joint, hub in result { sketch.joint_at(hub) == joint }
  claim every mark: Mark { has_hub(sketch, is_anchor, result, mark) }

  var hubs = Map<Int, Mark>()
  for s, stroke in sketch.strokes {
    invariant every joint, hub in hubs { sketch.joint_at(hub) == joint and hub.stroke < s }

    for d, entry in stroke.joints {
      invariant every mark: Mark {
        if mark.stroke < s or (mark.stroke == s and mark.dot < d) {
          has_hub(sketch, is_anchor, hubs, mark)
        }
      }

      joint = entry else continue
      if hubs.get(joint) is some(hub) and (is_anchor[hub.stroke] or not is_anchor[s]) { continue }
      hubs[joint] = Mark { stroke: s, dot: d }
    }
  }

  hubs
}

spec fn has_hub(sketch: Sketch, is_anchor: [Bool], hubs: Map<Int, Mark>, mark: Mark) -> Bool {
  joint = sketch.joint_at(mark) else return true
  hubs.get(joint) is some(hub)
    and if is_anchor[hub.stroke] == is_anchor[mark.stroke] {
      hub.stroke <= mark.stroke
    } else {
      is_anchor[hub.stroke]
    }
}

pub fn pull_within(dot: Dot, hub: Dot, slack: Slack) -> Dot {
  claim are_within(result, hub, slack)
  claim if are_within(dot, hub, slack) { result == dot }

  Dot { x: dot.x.clamp(hub.x - slack, hub.x + slack), y: dot.y.clamp(hub.y - slack, hub.y + slack) }
}

spec fn is_hub_of(sketch: Sketch, hubs: Map<Int, Mark>, hub: Mark, mark: Mark) -> Bool {
  sketch.joint_at(mark) is some(joint) and hubs.get(joint) == hub
}

// A follower is only the hub of other followers, and a fixed stroke holds on to its joint.
proof fn hub_leads(
  sketch: Sketch,
  is_fixed: [Bool],
  follows: [Bool],
  hubs: Map<Int, Mark>,
  picture: Picture,
  mark: Mark,
  hub: Mark,
) {
  require enough_follow(sketch, is_fixed, follows) and are_hubs(sketch, is_fixed, follows, hubs)
  require is_hub_of(sketch, hubs, hub, mark)
  require sketch.matches(picture)
  require every s in 0..picture.size { not is_fixed[s] or is_as_drawn(sketch, follows, picture, s) }

  claim sketch.are_joined(mark, hub) and (follows[mark.stroke] or not follows[hub.stroke])
  claim not is_fixed[mark.stroke] or holds_on(sketch, picture, mark, hub)
}

proof fn hubs_hold(sketch: Sketch, hubs: Map<Int, Mark>, picture: Picture) {
  require sketch.matches(picture)
  require every mark: Mark {
    if sketch.joint_at(mark) is some(joint) { hubs.has(joint) }
  }

  require every mark: Mark, hub: Mark {
    if is_hub_of(sketch, hubs, hub, mark) {
      sketch.are_joined(mark, hub) and holds_on(sketch, picture, mark, hub)
    }
  }

  claim holds_together(sketch, picture)

  prove every mark: Mark {
    if sketch.joint_at(mark) is some(joint) {
      hubs.get(joint) is some(hub)
        and is_hub_of(sketch, hubs, hub, mark)
        and holds_on(sketch, picture, mark, hub)
    }
  }
}

proof fn hubs_let_be(
  sketch: Sketch,
  is_fixed: [Bool],
  follows: [Bool],
  hubs: Map<Int, Mark>,
  proposed: [List<Dot>],
  picture: Picture,
  slack: Slack,
) {
  require sketch.matches(picture) and sketch.matches(proposed)
  require is_fixed.size == follows.size == picture.size
  require every mark: Mark {
    if sketch.has(mark) and not is_fixed[mark.stroke] and not follows[mark.stroke] {
      (wanted, shown) = (proposed[mark.stroke][mark.dot], picture[mark.stroke][mark.dot])
      if sketch.joint_at(mark) is some(joint) {
        hubs.get(joint) is some(hub)
          and sketch.are_joined(mark, hub)
          and not follows[hub.stroke]
          and shown == pull_within(wanted, picture[hub.stroke][hub.dot], slack)
      } else {
        shown == wanted
      }
    }
  }

  claim every mark: Mark {
    if sketch.has(mark) and not is_fixed[mark.stroke] and not follows[mark.stroke] {
      is_let_be(sketch, follows, proposed, picture, slack, mark)
    }
  }
}
