// Fits whole generated patterns, and has the model judge each answer.
//
// Every curve here advances steadily in one direction, so none can cross itself. The model can then
// tell from lengths alone whether an allowed height fits.
import vectors { vec2 }
import ./answer
import ./decimals { Places }
import ./expectations { expect_figures_and_notches, expect_rules }
import ./fitting
import ./model
import ./refusal { Refusal }
import ./request { HeightRange, Notches, Request, Shoulder }
import ./rounding
import ./spline { Point, Spline }

type Advance = Int where 1 <= it <= 4
type Rise = Int where -3 <= it <= 8
type Count = Int where 1 <= it <= 3
type Height = Int where 1 <= it <= 12
type Percent = Int where 0 <= it <= 100
type EasePercent = Int where -10 <= it <= 10
type Tenths = Int where -15 <= it <= 15

data Arch { steps: [(Advance, Rise); 9], segment_count: Count }

// Every length in a pattern is multiplied by the same factor, as it would be in another unit.
table Scale | factor: F64 {
  medium    | 1
  large     | 25.4
  small     | 0.0254
}

table Care | tolerance: F64 {
  fine     | 0.001
  usual    | 0.1
  loose    | 3
}

// How far the two notches reach together: a share of the cap's length, or nearly all of it, give or
// take some tenths of the tolerance.
type Reach = share(Percent) | nearly_all(Tenths)

// The armhole is cut to suit the draft at the `ideal` height, which may be outside the range.
data Pattern {
  draft: Arch,
  pieces: [Arch; 3],
  piece_count: Count,
  ideal: Height,
  limits: (Height, Height),
  ease: EasePercent,
  care: Care,
  reach: Reach,
  front_share: Percent,
  scale: Scale,
  turn: Percent,
  is_mirrored: Bool,
}

// Both ends are on the x axis, and the first handle is above it.
fn Arch.curve(self) -> Spline {
  var points: List<Point> = [vec2(0.0, 0.0)], x = 0.0
  last = 3 * @segment_count - 1
  for index, (advance, rise) in @steps[..last + 1] {
    x += F64(advance)
    y = if index == last { 0 } else if index == 0 { Int(rise) + 4 } else { Int(rise) }
    points.push(vec2(x, F64(y)))
  }

  Spline { points }
}

// Resizes a curve, and lays it down somewhere else at the pattern's angle.
fn Pattern.place(self, shape: Spline, factor: F64) -> Spline {
  angle = F64(@turn) * 0.0628
  side = if @is_mirrored { -1.0 } else { 1.0 }
  Spline {
    points: shape.points.map(point => {
      (vec2(point.x + 70, point.y * side - 30) * factor).rotate(vec2(angle.cos(), angle.sin()))
    }),
  }
}

fn Pattern.request(self) -> Request {
  factor = @scale.factor
  cap = @place(@draft.curve(), factor)
  target = model.length(model.at_height(cap, F64(@ideal) * factor))
  ease = target * F64(@ease) / 100
  tolerance = @care.tolerance * factor
  pieces = @pieces[..@piece_count].map(arch => arch.curve())
  armhole_factor = (target - ease) / model.total_length(pieces)
  reach = match @reach {
    :share(percent) => target * F64(percent) / 100
    :nearly_all(tenths) => max(target + tolerance * F64(tenths) / 10, 0)
  }

  Request {
    armhole: pieces.map(piece => @place(piece, armhole_factor)),
    cap,
    ease,
    tolerance,
    cap_height: HeightRange {
      min: F64(min(@limits.0, @limits.1)) * factor,
      max: F64(max(@limits.0, @limits.1)) * factor,
    },
    notches: Notches {
      front: reach * F64(@front_share) / 100,
      back: reach * F64(100 - @front_share) / 100,
    },
  }
}

test "a pattern is fitted by the rules, or no allowed height fits it" (pattern: Pattern) {
  request = pattern.request()

  // The model's lengths are this good.
  error = 5e-5 * pattern.scale.factor
  fitted = fitting.fit(request) catch refusal { return expect_no_fit(request, refusal, error) }
  expect_rules(request, fitted, error)
}

fn expect_no_fit(request: Request, refusal: Refusal, error: F64) {
  armhole = model.total_length(request.armhole)
  target = armhole + request.ease
  shortest = model.length(model.at_height(request.cap, request.cap_height.min))
  longest = model.length(model.at_height(request.cap, request.cap_height.max))
  reach = request.notches.front + request.notches.back
  most = target + request.tolerance
  least = target - request.tolerance

  expect match refusal {
    :too_short(miss) => longest < least + error and (miss.length - longest).abs() <= error
    :too_long(miss) => shortest > most - error and (miss.length - shortest).abs() <= error
    :too_close_to_call(_) => min((longest - least).abs(), (shortest - most).abs()) <= error
    :notches_overlap(:armhole, _, _) => reach > armhole - error
    :notches_overlap(:cap, _, _) => reach > min(longest, most) - error
    else => false
  }
}

test "the shoulder is where the model walks to, or isn't between the notches" (
  pattern: Pattern,
  has_two_in_front: Bool,
  share: Percent,
) {
  asked = Shoulder {
    front_pieces: if has_two_in_front { 2 } else { 1 },
    front_share: F64(share) / 100,
  }

  request = Pattern { ..pattern, piece_count: 3, limits: (1, 12) }.request()
  fitted = fitting.fit(request) catch _ { return }

  (armhole, cap) = (model.total_length(request.armhole), model.length(fitted.cap))
  on_armhole = model.total_length(request.armhole[..asked.front_pieces])
  on_cap = on_armhole + asked.front_share * (cap - armhole)
  room = min(
    min(on_armhole, on_cap) - request.notches.front,
    min(armhole - on_armhole, cap - on_cap) - request.notches.back,
  )

  error = 1e-4 * pattern.scale.factor
  shouldered = Request { ..request, shoulder: asked }
  with_shoulder = fitting.fit(shouldered) catch :shoulder_outside(_, _, _, _) {
    expect room < error
    return
  }

  expect room > -error and with_shoulder.cap == fitted.cap
  expect with_shoulder.shoulder_notch is some(point)
    and (point - model.point_along(fitted.cap, on_cap)).length() <= error
}

fn on_grid(point: Point, places: Places) -> Point {
  point.map(number => decimals.rounded(number, places))
}

fn curve_on_grid(curve: Spline, places: Places) -> Spline {
  Spline { points: curve.points.map(point => on_grid(point, places)) }
}

// Returns how far the curve is inside the tolerance, the allowed heights and its notches' reach.
fn room_left(request: Request, curve: Spline) -> F64 {
  (length, height) = (model.length(curve), model.height(curve))
  error = length - model.total_length(request.armhole) - request.ease
  min(
    min(request.tolerance - error.abs(), length - request.notches.front - request.notches.back),
    min(height - request.cap_height.min, request.cap_height.max - height),
  )
}

test "a rounded cap keeps the rules, and is the plain rounding if that does" (
  pattern: Pattern,
  places: Places,
) {
  // The draft is rounded too, or nearly every one would be refused for its ends.
  drawn = Pattern { ..pattern, scale: :large }.request()
  draft = curve_on_grid(drawn.cap, places)
  request = Request { ..drawn, cap: draft }
  exact = fitting.fit(request) catch _ { return }

  (error, last_place) = (5e-5 * Scale.large.factor, F64(10).powi(-places))
  plain = curve_on_grid(exact.cap, places)
  is_plain_sound = room_left(request, plain) > error
    and (exact.front_notch - exact.back_notch).length() > 5 * last_place
  rounded = rounding.round(request, exact, places) catch _ {
    expect not is_plain_sound
    return
  }

  curve = rounded.cap
  expect curve == plain or not is_plain_sound
  expect curve.points.all(point => point == on_grid(point, places))
  expect curve.start() == draft.start() and curve.end() == draft.end()
  expect room_left(request, curve) >= -error
  expect_figures_and_notches(request, rounded, error)
}

// At more places, rounding changes a length by less than the model can tell.
type FewPlaces = Int where 0 <= it <= 2

// How far the allowed heights go beyond a cap's.
table Leeway | height: F64 {
  hair       | 0.003
  little     | 0.3
  plenty     | 20
}

test "if an allowed height rounds to a cap that keeps the rules, there's a cap" (
  pattern: Pattern,
  places: FewPlaces,
  hundredths: Percent,
  leeway: (Leeway, Leeway),
) {
  drawn = Pattern { ..pattern, scale: :large }.request()
  draft = curve_on_grid(drawn.cap, places)
  height = F64(pattern.ideal) * Scale.large.factor + F64(hundredths) / 100

  // The rest of the pattern is made to suit this cap, and little else.
  curve = curve_on_grid(model.stretched_to(draft, height), places)
  (armhole, length) = (model.total_length(drawn.armhole), model.length(curve))
  error = 5e-5 * Scale.large.factor
  request = Request {
    armhole: drawn.armhole,
    cap: draft,
    ease: length - armhole,
    tolerance: 2 * error,
    cap_height: HeightRange {
      min: min(height, model.height(curve)) - leeway.0.height,
      max: max(height, model.height(curve)) + leeway.1.height,
    },
    notches: Notches { front: length / 4, back: length / 3 },
  }

  fitted = answer.work_out(request, places, none).fit
  expect fitted.cap == curve_on_grid(fitted.cap, places)
  expect room_left(request, fitted.cap) >= -error
  expect_figures_and_notches(request, fitted, error)
}
