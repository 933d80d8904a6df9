// The last step before a picture is shown. Whatever the solver has proposed, this keeps the corners
// joined, and leaves the fixed strokes as they were drawn or takes them along with their corners.
import ./following {
  Corners, Role, enough_follow, follow, hangs_on, is_before, is_drawn_on, keeps_gaps, keeps_shape,
  must_keep, near, tie_to_keep,
}
import ./geometry { Dot, are_within }
import ./sketch { Mark, Picture, Sketch, Tie }

// How far apart two joined dots may be, across and down, in tenths of a pixel.
pub type Slack = Int where 0 <= it <= 1000

// Every joint has a hub, which is one of its own dots, and every dot of the joint that isn't fixed
// is within `slack` of it. If any stroke of the joint is still, so is the hub's.
pub spec fn is_joined_up(sketch: Sketch, roles: [Role], picture: Picture, slack: Slack) -> Bool {
  every a: Mark, b: Mark {
    if sketch.are_joined(a, b) {
      any hub: Mark {
        sketch.are_joined(a, hub)
          and (if [a, b].any(it => roles[it.stroke].is_still()) {
            roles[hub.stroke].is_still()
          } else {
            true
          })
          and (roles[a.stroke].is_fixed
            or are_within(picture[a.stroke][a.dot], picture[hub.stroke][hub.dot], slack))
          and (roles[b.stroke].is_fixed
            or are_within(picture[b.stroke][b.dot], picture[hub.stroke][hub.dot], slack))
      }
    }
  }
}

// No stroke hangs clear of its corner, whether it's fixed or not. Each dot of a joint is on the
// hub's stroke, or within 20 pixels of the hub or of an earlier stroke's dot in that joint.
pub spec fn holds_together(sketch: Sketch, picture: Picture) -> Bool {
  every a: Mark, b: Mark {
    if sketch.are_joined(a, b) {
      any hub: Mark {
        sketch.are_joined(a, hub)
          and holds_on(sketch, picture, a, hub)
          and holds_on(sketch, picture, b, hub)
      }
    }
  }
}

spec fn holds_on(sketch: Sketch, picture: Picture, mark: Mark, hub: Mark) -> Bool {
  mark.stroke == hub.stroke or any other: Mark {
    sketch.are_joined(mark, other)
      and (other == hub or other.stroke < mark.stroke)
      and are_within(picture[mark.stroke][mark.dot], picture[other.stroke][other.dot], 200)
  }
}

// A dot is where it was proposed, or is pulled no farther than it has to be toward a dot that it's
// joined to, and that one isn't on a follower.
spec fn is_let_be(
  sketch: Sketch,
  roles: [Role],
  proposed: [List<Dot>],
  picture: Picture,
  slack: Slack,
  mark: Mark,
) -> Bool {
  (wanted, place) = (proposed[mark.stroke][mark.dot], picture[mark.stroke][mark.dot])
  place == wanted or any hub: Mark {
    sketch.are_joined(mark, hub)
      and not roles[hub.stroke].follows
      and place == pull_within(wanted, picture[hub.stroke][hub.dot], slack)
  }
}

// No dot of the stroke has a wider gap than was left, across or down, from what it was drawn onto.
pub spec fn keeps_close(sketch: Sketch, roles: [Role], picture: Picture, stroke: Size) -> Bool {
  every mark: Mark, tie: Tie {
    if mark.stroke == stroke and must_keep(sketch, roles, mark, tie) {
      tie.gap.spans(picture[stroke][mark.dot], picture[tie.onto.stroke][tie.onto.dot])
    }
  }
}

// Fixed strokes are as drawn, corners are joined, and no follower has widened its gaps.
pub spec fn is_welded(sketch: Sketch, roles: [Role], picture: Picture, slack: Slack) -> Bool {
  sketch.matches(picture)
    and (every s in 0..picture.size {
      not roles[s].is_fixed or is_as_drawn(sketch, roles, picture, s)
    })
    and is_joined_up(sketch, roles, picture, slack)
    and (slack > near or holds_together(sketch, picture))
    and every s in 0..picture.size {
      if roles[s].follows and not roles[s].is_fixed { keeps_close(sketch, roles, picture, s) }
    }
}

pub fn weld(sketch: Sketch, roles: [Role], proposed: [List<Dot>], slack: Slack) -> Picture {
  require roles.size == sketch.strokes.size and sketch.matches(proposed)
  proved require enough_follow(sketch, roles)

  claim is_welded(sketch, roles, result, slack)

  // A stroke that doesn't follow is never moved on account of one that does.
  claim every mark: Mark {
    if sketch.has(mark) and not roles[mark.stroke].is_fixed and not roles[mark.stroke].follows {
      is_let_be(sketch, roles, proposed, result, slack, mark)
    }
  }

  (hubs, corners) = (find_hubs(sketch, roles.map(role => role.is_still())), Corners.of(sketch))
  var picture: Picture = []
  for s, stroke in sketch.strokes {
    invariant picture.size == s
      and every t in 0..s { picture[t].size == sketch.strokes[t].dots.size }
    invariant every t in 0..s {
      if roles[t].is_fixed { is_as_drawn(sketch, roles, picture, t) }
    }

    invariant every mark: Mark {
      if mark.stroke < s and sketch.has(mark) and not roles[mark.stroke].is_fixed {
        (wanted, shown) = (proposed[mark.stroke][mark.dot], picture[mark.stroke][mark.dot])
        if sketch.joint_at(mark) is some(joint) and hubs.get(joint) is some(hub) {
          place = if roles[hub.stroke].is_still() {
            sketch.ink_at(hub)
          } else {
            picture[hub.stroke][hub.dot]
          }

          are_within(shown, place, slack)
            and (roles[mark.stroke].follows or shown == pull_within(wanted, place, slack))
        } else {
          shown == wanted
        }
      }
    }

    invariant every t in 0..s {
      if roles[t].follows and not roles[t].is_fixed { keeps_close(sketch, roles, picture, t) }
    }

    dots = if roles[s].is_still() {
      stroke.dots
    } else if roles[s].is_fixed {
      follow(sketch, corners, picture, s)
    } else {
      gather(sketch, corners, hubs, roles, picture, proposed[s], slack)
    }

    picture.push(dots)
  }

  prove every mark: Mark, hub: Mark {
    if is_hub_of(sketch, hubs, hub, mark) {
      sketch.are_joined(mark, hub)
        and (roles[mark.stroke].follows or not roles[hub.stroke].follows)
        and (not roles[mark.stroke].is_fixed or holds_on(sketch, picture, mark, hub))
    }
  } by {
    hub_leads(sketch, roles, hubs, picture, mark, hub)
  }

  prove every mark: Mark, hub: Mark {
    if slack <= near and is_hub_of(sketch, hubs, hub, mark) { holds_on(sketch, picture, mark, hub) }
  }

  proof if slack <= near { hubs_hold(sketch, hubs, picture) }
  proof hubs_let_be(sketch, roles, hubs, proposed, picture, slack)

  picture
}

// The stroke that comes after those in `picture`, with each joined dot brought near to its hub.
fn gather(
  sketch: Sketch,
  corners: Corners,
  hubs: Map<Int, Mark>,
  roles: [Role],
  picture: [List<Dot>],
  proposed: [Dot],
  slack: Slack,
) -> List<Dot> {
  proved require corners.are_of(sketch) and enough_follow(sketch, roles)
  proved require are_hubs(sketch, roles, hubs)
  proved require picture.size < sketch.strokes.size
    and proposed.size == sketch.strokes[picture.size].dots.size
  proved require every s, dots in picture { dots.size == sketch.strokes[s].dots.size }

  claim result.size == proposed.size
  claim every dot, shown in result {
    mark = Mark { stroke: picture.size, dot }
    if sketch.joint_at(mark) is some(joint) and hubs.get(joint) is some(hub) {
      place = hub_place(sketch, roles, picture, proposed, hub)
      are_within(shown, place, slack)
        and (shown == pull_within(proposed[dot], place, slack)
          or (roles[mark.stroke].follows and hub != mark))
    } else {
      shown == proposed[dot]
    }
  }

  claim every mark: Mark, tie: Tie {
    if mark.stroke == picture.size
        and roles[mark.stroke].follows
        and must_keep(sketch, roles, mark, tie)
        and sketch.joint_at(mark) is some(joint)
        and hubs.get(joint) is some(hub) {
      lead = picture[tie.onto.stroke][tie.onto.dot]
      (hub == tie.onto or not roles[tie.onto.stroke].is_fixed)
        and (tie.gap.spans(result[mark.dot], lead)
          or not are_within(lead, hub_place(sketch, roles, picture, proposed, hub), slack))
    }
  }

  // A fixed dot that began a joint by itself is its hub.
  prove every mark: Mark, tie: Tie, hub: Mark {
    if must_keep(sketch, roles, mark, tie)
        and roles[tie.onto.stroke].is_fixed
        and is_hub_of(sketch, hubs, hub, mark) {
      hub == tie.onto
    }
  }

  stroke = picture.size
  List.filled_by(proposed.size, dot => {
    joint = sketch.strokes[stroke].joints[dot] else return proposed[dot]
    hub = hubs.get(joint) else panic("every joint has a hub")

    // What a follower was drawn onto may have been pulled away from where it was proposed.
    var wanted = proposed[dot]
    if roles[stroke].follows
        and tie_to_keep(sketch, corners, roles, Mark { stroke, dot }) is some(tie) {
      wanted = tie.gap.pull(wanted, picture[tie.onto.stroke][tie.onto.dot])
    }

    pull_within(wanted, hub_place(sketch, roles, picture, proposed, hub), slack)
  })
}

// Where a hub will show. `next` is the proposal for the stroke after those in `picture`.
fn hub_place(sketch: Sketch, roles: [Role], picture: [List<Dot>], next: [Dot], hub: Mark) -> Dot {
  if roles[hub.stroke].is_still() { return sketch.ink_at(hub) }
  if hub.stroke < picture.size { picture[hub.stroke][hub.dot] } else { next[hub.dot] }
}

// Each joint's hub is one of its dots. It's on the oldest stroke there that's still, or if
// there's none, on the oldest.
spec fn are_hubs(sketch: Sketch, roles: [Role], hubs: Map<Int, Mark>) -> Bool {
  every mark: Mark {
    if sketch.joint_at(mark) is some(joint) {
      hubs.get(joint) is some(hub)
        and sketch.joint_at(hub) == joint
        and if roles[mark.stroke].is_still() {
          roles[hub.stroke].is_still() and hub.stroke <= mark.stroke
        } else {
          roles[hub.stroke].is_still() or hub.stroke <= mark.stroke
        }
    }
  }
}

// The picture with all its wobble. That's the ink, with each follower taken along to its corners.
pub fn as_drawn(sketch: Sketch, roles: [Role]) -> Picture {
  proved require enough_follow(sketch, roles)

  claim sketch.matches(result) and holds_together(sketch, result)
  claim every s in 0..result.size { is_as_drawn(sketch, roles, result, s) }

  corners = Corners.of(sketch)
  var picture: Picture = []
  for s, stroke in sketch.strokes {
    invariant picture.size == s
      and every t in 0..s { picture[t].size == sketch.strokes[t].dots.size }
    invariant every t in 0..s { is_as_drawn(sketch, roles, picture, t) }

    picture.push(if roles[s].follows { follow(sketch, corners, picture, s) } else { stroke.dots })
  }

  picture
}

spec fn is_as_drawn(sketch: Sketch, roles: [Role], picture: Picture, stroke: Size) -> Bool {
  if not roles[stroke].follows { return picture[stroke] == sketch.strokes[stroke].dots }
  (picture[stroke] == sketch.strokes[stroke].dots or not is_drawn_on(sketch, picture, stroke))
    and keeps_gaps(sketch, picture, stroke, picture[stroke])
    and keeps_shape(sketch, stroke, picture[stroke])
    and every dot, place in picture[stroke] {
      hangs_on(sketch, picture, Mark { stroke, dot }, place)
    }
}

// The dot that each joint gathers round. That's its oldest on an anchor, which is a stroke that the
// caller won't move, or else its oldest.
pub fn find_hubs(sketch: Sketch, is_anchor: [Bool]) -> Map<Int, Mark> {
  require is_anchor.size == sketch.strokes.size

  claim every joint, hub in result { sketch.joint_at(hub) == joint }
  claim every mark: Mark { has_hub(sketch, is_anchor, result, mark) }

  var hubs = Map<Int, Mark>()
  for s, stroke in sketch.strokes {
    invariant every joint, hub in hubs { sketch.joint_at(hub) == joint and hub.stroke < s }

    for d, entry in stroke.joints {
      invariant every mark: Mark {
        if mark.stroke < s or (mark.stroke == s and mark.dot < d) {
          has_hub(sketch, is_anchor, hubs, mark)
        }
      }

      joint = entry else continue
      if hubs.get(joint) is some(hub) and (is_anchor[hub.stroke] or not is_anchor[s]) { continue }
      hubs[joint] = Mark { stroke: s, dot: d }
    }
  }

  hubs
}

spec fn has_hub(sketch: Sketch, is_anchor: [Bool], hubs: Map<Int, Mark>, mark: Mark) -> Bool {
  joint = sketch.joint_at(mark) else return true
  hubs.get(joint) is some(hub)
    and if is_anchor[hub.stroke] == is_anchor[mark.stroke] {
      hub.stroke <= mark.stroke
    } else {
      is_anchor[hub.stroke]
    }
}

pub fn pull_within(dot: Dot, hub: Dot, slack: Slack) -> Dot {
  claim are_within(result, hub, slack)
  claim if are_within(dot, hub, slack) { result == dot }

  Dot { x: dot.x.clamp(hub.x - slack, hub.x + slack), y: dot.y.clamp(hub.y - slack, hub.y + slack) }
}

spec fn is_hub_of(sketch: Sketch, hubs: Map<Int, Mark>, hub: Mark, mark: Mark) -> Bool {
  sketch.joint_at(mark) is some(joint) and hubs.get(joint) == hub
}

// A follower is only the hub of other followers, and a fixed stroke holds on to its joint.
proof fn hub_leads(
  sketch: Sketch,
  roles: [Role],
  hubs: Map<Int, Mark>,
  picture: Picture,
  mark: Mark,
  hub: Mark,
) {
  require enough_follow(sketch, roles) and are_hubs(sketch, roles, hubs)
  require is_hub_of(sketch, hubs, hub, mark)
  require sketch.matches(picture)
  require every s in 0..picture.size {
    not roles[s].is_fixed or is_as_drawn(sketch, roles, picture, s)
  }

  claim sketch.are_joined(mark, hub)
    and (roles[mark.stroke].follows or not roles[hub.stroke].follows)
  claim not roles[mark.stroke].is_fixed or holds_on(sketch, picture, mark, hub)
}

proof fn hubs_hold(sketch: Sketch, hubs: Map<Int, Mark>, picture: Picture) {
  require sketch.matches(picture)
  require every mark: Mark {
    if sketch.joint_at(mark) is some(joint) { hubs.has(joint) }
  }

  require every mark: Mark, hub: Mark {
    if is_hub_of(sketch, hubs, hub, mark) {
      sketch.are_joined(mark, hub) and holds_on(sketch, picture, mark, hub)
    }
  }

  claim holds_together(sketch, picture)

  prove every mark: Mark {
    if sketch.joint_at(mark) is some(joint) {
      hubs.get(joint) is some(hub)
        and is_hub_of(sketch, hubs, hub, mark)
        and holds_on(sketch, picture, mark, hub)
    }
  }
}

proof fn hubs_let_be(
  sketch: Sketch,
  roles: [Role],
  hubs: Map<Int, Mark>,
  proposed: [List<Dot>],
  picture: Picture,
  slack: Slack,
) {
  require sketch.matches(picture) and sketch.matches(proposed)
  require roles.size == picture.size
  require every mark: Mark {
    if sketch.has(mark) and not roles[mark.stroke].is_fixed and not roles[mark.stroke].follows {
      (wanted, shown) = (proposed[mark.stroke][mark.dot], picture[mark.stroke][mark.dot])
      if sketch.joint_at(mark) is some(joint) {
        hubs.get(joint) is some(hub)
          and sketch.are_joined(mark, hub)
          and not roles[hub.stroke].follows
          and shown == pull_within(wanted, picture[hub.stroke][hub.dot], slack)
      } else {
        shown == wanted
      }
    }
  }

  claim every mark: Mark {
    if sketch.has(mark) and not roles[mark.stroke].is_fixed and not roles[mark.stroke].follows {
      is_let_be(sketch, roles, proposed, picture, slack, mark)
    }
  }
}
