import ./model
import ./polyline { Polyline }
import ./svg_reader as reader

fn upward_from(x: F64, y: F64) -> Edge { Edge { start: vec2(x, y), end: vec2(x, y + 10) } }

fn sample() -> Drawing {
  Drawing {
    seam: model.curve([(0, 0), (10, 80), (90, 120), (150, 0)]),
    cut: Polyline { points: [vec2(-10.0, 1.0), vec2(60.0, 200.0), vec2(160.0, -30.0)] },
    front: upward_from(20, 50),
    back: upward_from(120, 45),
    shoulder: upward_from(60, 75),
    unit: :cm,
  }
}

test "each line reads back the right way up, and only the seam is dashed" {
  drawing = sample()
  svg = format(drawing)
  written = reader.path(svg, "seam")
    + reader.path(svg, "cut")
    + ["front", "back", "shoulder", "underarm"].flat_map(id => copy reader.line(svg, id)[..])
  marks = model.curve([(20, 50), (20, 60), (120, 45), (120, 55), (60, 75), (60, 85), (0, 0)])
  expected = drawing.seam.points + drawing.cut.points + marks.points + [drawing.seam.end()]
  expect written.map(point => point - written[0]) == expected and reader.shows(svg, written)
  expect svg.count("dasharray") == 1 and reader.tag(svg, "dasharray").contains(`id="seam"`)
  expect svg.count(" C ") == 1 and reader.tag(svg, `id="cut"`).count(" L ") == 2

  [foot, head] = reader.line(svg, "grain")
  expect foot.x == head.x and foot.y == written[0].y and head.y > foot.y
}

test "there's no shoulder unless it was asked for" {
  expect not format(Drawing { ..sample(), shoulder: none }).contains("shoulder")
}

test "the bar is as long as its label says, and clear of the piece" {
  (unit, length, text) =
    each((Unit.mm, 100.0, "100 mm"), (Unit.cm, 100.0, "100 mm"), (Unit.inch, 101.6, "4 inches"))
  svg = format(Drawing { ..sample(), unit })
  [start, end] = reader.line(svg, "scale")
  expect (end - start).length().is_near(length, 1e-6)
  expect reader.shows(svg, [start, end, reader.label(svg, text)])
  expect reader.path(svg, "cut").all(point => point.y > start.y + 5)
}

test "the labels of notches that are close together don't cover each other" {
  svg = format(Drawing { ..sample(), front: upward_from(59, 75), back: upward_from(61, 75) })
  labels = ["front", "back", "shoulder"].map(text => reader.label(svg, text))
  expect labels[0].y - labels[1].y > 5 and labels[1].y - labels[2].y > 5
  expect reader.shows(svg, labels)
}
