// The names, colors and counts by which the page describes a scene.
import ./bearing { Bearing }
import ./geometry
import ./perspective { Family, Perspective }
import ./scene { Scene }

// The style sheet has a color for each of these.
pub type Hue = red | gold | blue | green | violet | pink

pub data Entry { family: Size, name: Text, hue: Hue, strokes: Int }

table usual_hue(bearing: Bearing) -> Hue {
  :left    => :red
  :middle  => :violet
  :right   => :blue
  :across  => :gold
  :upright => :green
}

// There's an entry for each family, in the same order, and no two have the same name or hue.
pub fn entries(perspective: Perspective) -> List<Entry> {
  families = perspective.families
  var spare = Hue.all.filter(hue => not families.any(family => usual_hue(family.bearing) == hue))
  List.filled_by(families.size, i => {
    (bearing, strokes) = (families[i].bearing, families[i].strokes.size)
    before = families[..i].count(family => family.bearing == bearing)
    if before == 0 {
      return Entry { family: i, name: bearing.label, hue: usual_hue(bearing), strokes }
    }

    Entry { family: i, name: "{bearing.label} {before + 1}", hue: spare.pop() else :pink, strokes }
  })
}

pub fn seat_count(scene: Scene) -> Int { scene.shapes.count(shape => shape is :oval(_)) }

pub fn untouched_count(scene: Scene) -> Int { scene.roles.count(role => role.is_fixed) }

test "a second point on the same side gets its own name and hue" {
  point = geometry.vec(0.0, 0.0)
  var perspective = Perspective()
  for (bearing, first) in [(Bearing.left, 0), (Bearing.upright, 3), (Bearing.left, 6)] {
    perspective.admit(Family {
      point,
      home: point,
      bearing,
      strokes: [first, first + 1, first + 2],
    })
  }

  expect entries(perspective).map(it => "{it.name} {it.hue.name}")
    == ["Left red", "Upright green", "Left 2 pink"]
}
