// Writes a drawing as SVG, with its labels and guides, on a page that's just large enough.
//
// All of it is laid out in the drawing's millimeters, where y points up. Only `Page` knows that
// SVG's points down.
import markup
import vectors { vec2 }
import ./polyline { Edge }
import ./request { Unit }
import ./sheet { Drawing }
import ./spline { Point, Spline }

const margin = 10.0
const font_size = 4.0
const tick_reach = 2.0
const shortest_grain_line = 20.0

data Line { id: Text, edge: Edge }
data Label { text: Text, center: Point }

pub fn format(drawing: Drawing) -> Text {
  var lines = notch_marks(drawing)
  var labels = notch_labels(lines)
  lines.push(Line {
    id: "underarm",
    edge: Edge { start: drawing.seam.start(), end: drawing.seam.end() },
  })

  outline = polyline.following(drawing.seam, 0.1)
  lines.push(Line {
    id: "grain",
    edge: grain_line(drawing.seam, outline.points[outline.highest()]),
  })

  curves = outline.points + drawing.cut.points
  add_scale_bar(edit lines, edit labels, drawing.unit, Page.around(curves, lines, labels).low)

  page = Page.around(curves, lines, labels)
  (width, height) = (page.size().x, page.size().y)
  svg: Html = """
    <svg xmlns="http://www.w3.org/2000/svg" width="{width}mm" height="{height}mm" viewBox="0 0 {width} {height}">
    <g fill="none" stroke="black" stroke-width="0.3" stroke-linejoin="round">
    <path id="seam" stroke-dasharray="3 2" d="{page.path(drawing.seam.points, "C", 3)}"/>
    <path id="cut" d="{page.path(drawing.cut.points, "L", 1)}"/>
    {lines.map(line => page.line(line))}</g>
    <g font-family="sans-serif" font-size="{font_size}" text-anchor="middle">
    {labels.map(label => page.label(label))}</g>
    </svg>

    """
  svg.text()
}

fn notch_marks(drawing: Drawing) -> List<Line> {
  var marks: List<Line> = [
    Line { id: "front", edge: drawing.front },
    Line { id: "back", edge: drawing.back },
  ]
  if drawing.shoulder is some(edge) { marks.push(Line { id: "shoulder", edge }) }
  marks
}

// Each is across the seam from its mark, so that it's still on the piece when that's cut out.
fn notch_labels(marks: [Line]) -> List<Label> {
  var labels = List<Label>()
  for mark in marks {
    inward = -mark.edge.heading()
    var label = Label { text: mark.id, center: mark.edge.start }
    label.center += inward * (label.reach().dot(inward.abs()) + 1)
    while labels.any(other => other.overlaps(label)) { label.center.y -= 1 }
    labels.push(label)
  }

  labels
}

// Returns half of the width and height of a box that holds the label in any usual font.
fn Label.reach(self) -> Point { vec2(F64(@text.size) * 0.35, 0.7) * font_size }

fn Label.overlaps(self, other: Label) -> Bool {
  gap = (@center - other.center).abs() - @reach() - other.reach()
  gap.x < 0 and gap.y < 0
}

// It rises toward the top of the crown, where there's room, but keeps away from the underarm ends.
fn grain_line(seam: Spline, top: Point) -> Edge {
  middle_half = Edge {
    start: seam.start().mix(seam.end(), 0.25),
    end: seam.start().mix(seam.end(), 0.75),
  }

  foot = middle_half.nearest_to(top)
  Edge { start: foot, end: foot + vec2(0.0, max(top.y * 2 / 3, shortest_grain_line)) }
}

// Puts the bar below `corner`, which is the lower left of all else.
fn add_scale_bar(edit lines: List<Line>, edit labels: List<Label>, unit: Unit, corner: Point) {
  (length, text) = match unit {
    :mm | :cm => (100.0, "100 mm")
    :inch => (101.6, "4 inches")
  }

  start = corner - vec2(0.0, margin)
  end = start + vec2(length, 0.0)
  tick = vec2(0.0, tick_reach)
  lines.push(Line { id: "scale", edge: Edge { start, end } })
  lines.push(Line { id: "scale-start", edge: Edge { start: start - tick, end: start + tick } })
  lines.push(Line { id: "scale-end", edge: Edge { start: end - tick, end: end + tick } })
  labels.push(Label { text, center: (start + end) / 2 - vec2(0.0, font_size) })
}

// The corners of a box around all that's drawn. The paper has a margin beyond it.
data Page { low: Point, high: Point }

fn Page.around(points: [Point], lines: [Line], labels: [Label]) -> Page {
  var corners = copy points
  for line in lines { corners.extend([line.edge.start, line.edge.end]) }
  for label in labels {
    corners.extend([label.center - label.reach(), label.center + label.reach()])
  }

  var page = Page { low: corners[0], high: corners[0] }
  for corner in corners {
    page = Page { low: page.low.min(corner), high: page.high.max(corner) }
  }

  page
}

fn Page.size(self) -> Point { (@high - @low).map(length => (length + 2 * margin).ceil()) }

// The cutting line's checks leave room for rounding to six places, and no fewer.
fn Page.place(self, point: Point) -> Point {
  vec2(point.x - @low.x, @high.y - point.y).map(length => (length + margin).round_to(6))
}

fn Page.path(self, points: [Point], command: Str, points_per_command: Int) -> Text {
  pairs = points.map(point => {
    place = @place(point)
    "{place.x},{place.y}"
  })

  var path = "M {pairs[0]}"
  for group in pairs[1..].chunks(points_per_command) { path.add(" {command} {group.join(" ")}") }
  path
}

fn Page.line(self, line: Line) -> Html {
  (start, end) = (@place(line.edge.start), @place(line.edge.end))
  """
    <line id="{line.id}" x1="{start.x}" y1="{start.y}" x2="{end.x}" y2="{end.y}"/>

    """
}

fn Page.label(self, label: Label) -> Html {
  baseline = @place(label.center - vec2(0.0, font_size / 3))
  """
    <text x="{baseline.x}" y="{baseline.y}">{label.text}</text>

    """
}
