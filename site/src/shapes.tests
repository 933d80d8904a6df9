import math { pi }
import ./geometry { heading, vec }
import ./hand { Hand, curve }

const seat = Oval { center: vec(300.0, 200.0), radius: 60.0, openness: 0.35, tilt: 0.0 }

fn arc(oval: Oval, turns: F64) -> List<Vec> {
  List.filled_by(81, i => oval.point_at(F64(i) / 80.0 * turns * 2.0 * pi))
}

test "a wobbly line is a line, at any angle" (seed: u16, degrees: u8, extra: u8) {
  var hand = Hand(seed)
  (aim, length) = (heading(F64(degrees).to_radians()), 20.0 + F64(extra))
  :line(line) = recognize(hand.line(vec(0.0, 0.0), aim * length)) else panic("not a line")
  expect line.direction.dot(aim) > 0.999
  expect line.length.is_near(length, 0.01)
}

test "a rough oval is an oval of about the same place and size" (seed: u16) {
  var hand = Hand(seed)
  :oval(oval) = recognize(hand.oval(seat)) else panic("not an oval")
  expect distance(oval.center, seat.center) < 5.0
  expect oval.radius.is_near(60.0, 5.0)
}

test "a true ellipse is measured, whichever way and however often it's gone round" {
  for turns in [1.0, -1.0, 2.0] {
    :oval(oval) = recognize(arc(Oval { ..seat, tilt: 0.2 }, turns)) else panic("not an oval")
    expect oval.radius.is_near(60.0, 0.3)
    expect oval.openness.is_near(0.35, 0.01) and oval.tilt.is_near(0.2, 0.01)
  }
}

test "an oval needn't quite close" { expect recognize(arc(seat, 0.92)) is :oval(_) }

test "circles, upright ovals, arcs, squiggles and specks are doodles" {
  expect recognize(arc(Oval { ..seat, openness: 0.95 }, 1.0)) is :doodle
  expect recognize(arc(Oval { ..seat, tilt: 1.5 }, 1.0)) is :doodle
  expect recognize(arc(seat, 0.5)) is :doodle
  expect recognize(curve([vec(0.0, 0.0), vec(30.0, 20.0), vec(60.0, -20.0), vec(90.0, 0.0)]))
    is :doodle
  expect recognize([vec(0.0, 0.0), vec(90.0, 0.0), vec(0.0, 0.0)]) is :doodle
  expect recognize([vec(0.0, 0.0), vec(5.0, 0.0)]) is :doodle
  expect recognize([vec(0.0, 0.0)]) is :doodle
  expect recognize([]) is :doodle
}

test "an oval with pointed tips or somewhat flat sides is still an oval" {
  round = List.filled_by(61, i => heading(F64(i) * pi / 30.0))
  expect recognize(round.map(it => vec(60.0 * it.x, 15.0 * it.y * it.y.abs()))) is :oval(_)
  expect recognize(round.map(it => it * 20.0 + vec(if it.x < 0.0 { -30.0 } else { 30.0 }, 0.0)))
    is :oval(_)
}

test "a wave or a coil isn't a line, however long it is" (turns: u8, height: u8, degrees: u8) {
  (swing, way) = (8.0 + F64(height) / 8.0, heading(F64(degrees).to_radians()))
  (pitch, loop_width) = (swing * each(2.0, 4.0, 6.0), swing * each(0.0, 1.0))
  points = List.filled_by(24 * (2 + Int(turns) / 8) + 1, i => {
    phase = heading(F64(i) * pi / 12.0)
    vec(pitch * F64(i) / 24.0 + loop_width * phase.x, swing * phase.y).rotate(way)
  })

  expect recognize(points) is :doodle
}

test "a line that's gone over again without lifting the pen is still a line" (
  seed: u16,
  extra: u8,
) {
  var hand = Hand(seed, shake: 0.7)
  (from, to) = (vec(0.0, 0.0), vec(20.0 + F64(extra), 0.0))
  expect recognize(hand.line(from, to) + hand.line(to, from) + hand.line(from, to)) is :line(_)
}
