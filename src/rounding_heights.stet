// Chooses the heights at which to round the draft, if there's no fit or its rounding won't do.
//
// Each coordinate changes steadily with the height, so it rounds the same way until it passes a
// half of the last place. One height between each of those changes and the next gives every cap.
part of rounding

const steps_across_tolerance = 40

// The roundings that are listed may have about this many segments between them.
const segments_to_list = 40_000

// In units of the last place, rounding changes a side of the control polygon by less than this. It
// changes the curve's length by no more than it does all of the sides.
const most_change_of_side = 1.5

// Changes that are closer than this share of the height are one change, but for noise.
const tie_share = 1e-12

// Returns the likeliest heights first. Those across the tolerance reach farther than the list of
// roundings does, if there are many places or many segments.
fn heights_to_try(request: Request, armhole: Length, places: Places) -> List<F64> {
  claim every height in result { fitting.is_allowed(request, height) }

  most_change = most_change_of_side * F64(request.cap.points.size - 1) / F64(10).powi(places)
  range = heights_within(request, armhole, request.tolerance + most_change)
  likeliest = likeliest_height(request, armhole, range, places)

  var across = evenly_across(heights_within(request, armhole, request.tolerance))
  var roundings = one_for_each_rounding(request.cap, range, likeliest, places)
  across.sort_by(height => (height - likeliest).abs())
  roundings.sort_by(height => (height - likeliest).abs())

  var heights = [likeliest] + across + roundings
  heights.dedup()
  heights.filter(height => request.cap_height.min <= height <= request.cap_height.max)
}

// Returns allowed heights that span all of those at which the cap is within `margin` of the armhole
// plus ease. They may span a little more, since finding them closely is slow on a large cap.
fn heights_within(request: Request, armhole: Length, margin: F64) -> HeightRange {
  (target, aim) = (request.target(armhole), margin * fitting.share_of_tolerance)
  HeightRange {
    min: fitting.height_for(request, target - margin - aim, aim),
    max: fitting.height_for(request, target + margin + aim, aim),
  }
}

// Goes by the rounded cap's length, which is well above the cap's own if it has many segments.
fn likeliest_height(request: Request, armhole: Length, range: HeightRange, places: Places) -> F64 {
  (draft, target) = (Draft(request.cap), request.target(armhole))
  aim = max(request.tolerance / 10, target * finest_rough_share)
  search.best_height(range, aim, height => {
    arc_length.measure(rounded_curve(draft.at(height), places), within: aim).estimate() - target
  })
}

fn evenly_across(range: HeightRange) -> List<F64> {
  List.filled_by(steps_across_tolerance + 1, step => {
    range.min + (range.max - range.min) * F64(step) / F64(steps_across_tolerance)
  })
}

// If the range has too many roundings, this keeps to those that are nearest to `middle`.
fn one_for_each_rounding(
  draft: Spline,
  range: HeightRange,
  middle: F64,
  places: Places,
) -> List<F64> {
  coordinates = moving_coordinates(draft, places)
  changes_per_height = math.exact_sum(coordinates.map(coordinate => coordinate.rate))
  reach = F64(segments_to_list) / F64(draft.segments().size) / changes_per_height / 2
  (low, high) = (max(range.min, middle - reach), min(range.max, middle + reach))

  var changes = coordinates.flat_map(coordinate => coordinate.changes_between(low, high))
  changes.extend([low, high])
  changes.sort_by(height => height)

  // An end of the range may be right on a change, and so have a rounding to itself.
  var heights: List<F64> = [low, high]
  for at in 1..changes.size {
    (below, above) = (changes[at - 1], changes[at])
    if above - below > above * tie_share { heights.push((below + above) / 2) }
  }

  heights
}

// In units of the last place, it's `flat + rate * height`. One that falls as the cap rises has its
// sign turned, which doesn't move its changes.
data Coordinate { flat: F64, rate: F64 }

fn moving_coordinates(draft: Spline, places: Places) -> List<Coordinate> {
  (scale, drawn_height) = (F64(10).powi(places), cap.height(draft))
  var coordinates = List<Coordinate>()
  for index, flat in cap.stretched(draft, 0).points {
    rise = (draft.points[index] - flat) / drawn_height
    for (start, rate) in [(flat.x, rise.x), (flat.y, rise.y)] {
      if rate == 0 { continue }
      turned = if rate < 0 { -start } else { start }
      coordinates.push(Coordinate { flat: turned * scale, rate: rate.abs() * scale })
    }
  }

  coordinates
}

fn Coordinate.changes_between(self, low: F64, high: F64) -> List<F64> {
  at_low = @flat + @rate * low
  var changes = List<F64>(), growth = at_low.round() - at_low + 0.5
  while growth < @rate * (high - low) {
    changes.push(low + growth / @rate)
    growth += 1
  }

  changes
}
