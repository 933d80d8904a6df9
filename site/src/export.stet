// The picture as an SVG file, in ink on paper and without the guides.
import markup
import ./geometry { Bounds, Dot }
import ./paths { path_round, path_through }
import ./scene { Scene }
import ./tops { find_tops }

const margin = 40.0

pub fn svg_file(scene: Scene, shown: [List<Dot>]) -> Text? {
  bounds = try Bounds.of(shown.flat_map(dots => dots.map(dot => dot.vec())))
  corner = (bounds.low - margin).map(it => it.floor())
  size = (bounds.high + margin - corner).map(it => it.ceil())

  var washes = find_tops(scene).map(top => path(path_round(top, shown)))
  for s, dots in shown {
    if scene.shapes[s] is :oval(_) { washes.push(path(path_through(dots))) }
  }

  strokes = shown.map(dots => path(path_through(dots)))
  file: Html = """
    <svg xmlns="http://www.w3.org/2000/svg" viewBox="{corner.x} {corner.y} {size.x} {size.y}">
    <rect x="{corner.x}" y="{corner.y}" width="{size.x}" height="{size.y}" fill="#fdf9f0"/>
    <g fill="#f6e0b9">{washes}</g>
    <g fill="none" stroke="#33291f" stroke-width="2.3" stroke-linecap="round" stroke-linejoin="round">{strokes}</g>
    </svg>
    """
  file.xml()
}

fn path(data: Str) -> Html { "<path d=\"{data}\"/>" }
