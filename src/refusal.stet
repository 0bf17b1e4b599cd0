// The reasons for not fitting a cap or drawing its sheet, and their words.
import ./decimals { Places }
import ./request { Sheet, Unit }
import ./spline { Point }

pub type Refusal =
  | no_width
  | flat_draft
  | armhole_crosses(index: Size, near: Point)
  | draft_crosses(near: Point)
  | fit_crosses(height: F64, near: Point)
  | too_short(Miss)
  | too_long(Miss)
  | too_close_to_call(Miss)
  | notches_overlap(seam: Seam, reach: F64, length: F64)
  | beyond_precision
  | too_far_from_origin(height: F64)
  | shoulder_outside(seam: Seam, distance: F64, front: F64, back: F64)
  | unlikely_unit(unit: Unit, meters: F64)
  | no_cutting_line(sheet: Sheet, near: Point)
  | too_few_places(places: Places, harm: Harm)
  | rounded_sheet(places: Places, refusal: Refusal)

// The rule that a rounded cap breaks, whether or not the cap fitted before it was rounded.
pub type Harm =
  | moves_end(Point)
  | misses_length(error: F64)
  | too_high(excess: F64)
  | too_low(shortfall: F64)
  | crosses(near: Point)
  | notches_meet

pub type Seam = armhole | cap

// How the cap measures at the end of the allowed range that comes nearest.
pub data Miss { height: F64, length: F64, target: F64 }

// Returns whether the reason is only known of the cap at one height, and as it is before rounding.
pub fn Refusal.is_for_one_cap(self) -> Bool {
  self is :too_short(_)
    | :too_long(_)
    | :too_close_to_call(_)
    | :beyond_precision
    | :too_far_from_origin(_)
    | :fit_crosses(_, _)
    | :notches_overlap(:cap, _, _)
    | :shoulder_outside(:cap, _, _, _)
}

pub fn Refusal.message(self) -> Text {
  match self {
    :no_width => "the cap's underarm ends are at the same point, so the sleeve has no width"
    :flat_draft => "the draft cap is a straight line, so there's no curve to reshape"
    :armhole_crosses(index, near) => "armhole[{index}] crosses or touches itself near {place(near)}"
    :draft_crosses(near) => "the draft cap crosses or touches itself near {place(near)}"
    :fit_crosses(height, near) => "at the height that fits, {figure(height)}, "
      + "the cap would cross or touch itself near {place(near)}"
    :too_short(miss) => miss.message("greatest", "short")
    :too_long(miss) => miss.message("least", "long")
    :too_close_to_call(miss) => "at the nearest allowed height, {miss.height}, "
      + "the cap measures {figure(miss.length)} and the armhole plus ease {figure(miss.target)}, "
      + "which is too close to the limit of the tolerance to tell whether it fits"
    :notches_overlap(seam, reach, length) => "the notches' distances add up to {figure(reach)} "
      + "and the {seam.name} measures {figure(length)}, "
      + "so no seam is left between them for the ease"
    :beyond_precision =>
      "the tolerance is finer than a pattern of this size and position can be measured or written"
    :too_far_from_origin(height) => "the cap is drawn so far from the origin "
      + "that its coordinates can't hold a height of {figure(height)}, so move it nearer"
    :shoulder_outside(seam, distance, front, back) =>
      "the shoulder is {figure(distance)} along the {seam.name} from the front underarm, "
        + "which isn't between the notches at {figure(front)} and {figure(back)}"
    :unlikely_unit(unit, meters) => "the sheet's unit is probably wrong: in {unit.symbol}, "
      + "the cap and its two margins come to {figure(meters)} m, which is over 3 m"
    :no_cutting_line(sheet, near) =>
      "no cutting line can keep an allowance of {sheet.allowance} {sheet.unit.symbol}: "
        + "near {place(near)} it would come too close to another part of the seam"
    :too_few_places(places, harm) => "with --places {places}, {harm.message()}"
    :rounded_sheet(places, refusal) => "with --places {places}, {refusal.message()}"
  }
}

fn Harm.message(self) -> Text {
  match self {
    :moves_end(end) => "rounding would move the underarm end at ({end.x}, {end.y})"
    :misses_length(error) => "the rounded cap would miss the armhole plus ease "
      + "by {figure(error.abs())}, which isn't safely within the tolerance"
    :too_high(excess) =>
      "the rounded cap would be {figure(excess)} above the greatest allowed height"
    :too_low(shortfall) =>
      "the rounded cap would be {figure(shortfall)} below the least allowed height"
    :crosses(near) => "the rounded cap would cross or touch itself near {place(near)}"
    :notches_meet => "rounding would leave no seam between two of the notches"
  }
}

fn Miss.message(self, which_height: Str, how: Str) -> Text {
  "no allowed height fits: at the {which_height}, {@height}, the cap measures {figure(@length)}, "
    + "which is {figure((@length - @target).abs())} too {how} for the armhole plus ease, "
    + figure(@target)
}

fn place(point: Point) -> Text { "({point.x.round_to(3)}, {point.y.round_to(3)})" }

// Rounds to three places, or to three digits if those would show less.
fn figure(number: F64) -> Text {
  if number == 0 or number.abs() >= 0.1 { return "{number.round_to(3)}" }

  places = 2 - number.abs().log10().floor().to_int_clamped(-98, 0)
  number.to_fixed(places)
}

expect figure(0) == "0" and figure(-12.34567) == "-12.346" and figure(0.000012345678) == "0.0000123"
