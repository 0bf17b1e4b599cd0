// Reads a sheet back from its text, in millimeters and with y pointing up as it does on the paper.
import vectors { vec2 }
import ./spline { Point, Spline }

// Returns the first tag that contains `key`, with any text that follows it.
pub fn tag(svg: Str, key: Str) -> Text {
  svg.split('<').first_where(tag => tag.contains(key)) else panic("no tag has {key}")
}

pub fn attribute(tag: Str, name: Str) -> Text {
  rest = tag.cut_text(" {name}=\"").1 else panic("there's no {name}")
  rest.cut('"').0
}

fn number(text: Str) -> F64 { text.to_float() else panic("{text} isn't a number") }
fn point(x: Str, y: Str) -> Point { vec2(number(x), -number(y)) }

pub fn path(svg: Str, id: Str) -> List<Point> {
  steps = attribute(tag(svg, "id=\"{id}\""), "d")
  steps.words().filter_map(word => {
    (x, y) = word.cut(',')
    some(point(x, try y))
  })
}

pub fn seam(svg: Str) -> Spline { Spline { points: path(svg, "seam") } }

pub fn line(svg: Str, id: Str) -> [Point; 2] {
  found = tag(svg, "id=\"{id}\"")
  [
    point(attribute(found, "x1"), attribute(found, "y1")),
    point(attribute(found, "x2"), attribute(found, "y2")),
  ]
}

pub fn label(svg: Str, text: Str) -> Point {
  found = tag(svg, ">{text}")
  point(attribute(found, "x"), attribute(found, "y"))
}

// Returns whether the page is at true size, and the points are at least 5 mm inside it.
pub fn shows(svg: Str, points: [Point]) -> Bool {
  root = tag(svg, "viewBox")
  width = number(attribute(root, "width").strip_suffix("mm") else return false)
  height = number(attribute(root, "height").strip_suffix("mm") else return false)
  attribute(root, "viewBox") == "0 0 {width} {height}"
    and not svg.contains("transform")
    and points.all(point => 5 <= point.x <= width - 5 and 5 <= -point.y <= height - 5)
}
