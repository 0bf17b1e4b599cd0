// Cubic Bézier splines in the plane.
import vectors { Vec2 }

pub type Point = Vec2<F64>

// A cubic Bézier curve. It runs from `start` to `end`, and is pulled toward its two handles.
pub data Segment { start: Point, start_handle: Point, end_handle: Point, end: Point }

// A starting point, and then two handles and an end for each segment, as in an SVG path.
pub data Spline { points: List<Point> } where points.size >= 4 and points.size % 3 == 1

pub fn Segment.points(self) -> [Point; 4] { [@start, @start_handle, @end_handle, @end] }

// Returns the three sides of the control polygon, in order.
pub fn Segment.legs(self) -> [Point; 3] {
  [@start_handle - @start, @end_handle - @start_handle, @end - @end_handle]
}

pub fn Segment.reversed(self) -> Segment {
  Segment { start: @end, start_handle: @end_handle, end_handle: @start_handle, end: @start }
}

// Cuts the segment where its parameter is 1/2, by de Casteljau's method.
pub fn Segment.halves(self) -> (Segment, Segment) {
  first = (@start + @start_handle) / 2
  second = (@start_handle + @end_handle) / 2
  third = (@end_handle + @end) / 2
  before = (first + second) / 2
  after = (second + third) / 2
  middle = (before + after) / 2

  (
    Segment { start: @start, start_handle: first, end_handle: before, end: middle },
    Segment { start: middle, start_handle: after, end_handle: third, end: @end },
  )
}

pub fn Spline.start(self) -> Point { @points[0] }
pub fn Spline.end(self) -> Point { @points[@points.size - 1] }

pub fn Spline.reversed(self) -> Spline {
  claim identical(result.start(), @end()), identical(result.end(), @start())
  claim identical(result.points, @points.reversed())

  Spline { points: @points.reversed() }
}

pub fn Spline.segments(self) -> List<Segment> {
  // The segments run from one end to the other with no gap, and use every point in order.
  claim 3 * result.size + 1 == @points.size
  claim every index, segment in result {
    every corner in 0..4 {
      identical(segment.points()[corner], @points[3 * index + corner])
    }
  }

  List.filled_by(@points.size / 3, index => Segment {
    start: @points[3 * index],
    start_handle: @points[3 * index + 1],
    end_handle: @points[3 * index + 2],
    end: @points[3 * index + 3],
  })
}
