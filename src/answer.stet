// Works out all that a run prints and draws, and decides which refusal comes first.
import ./decimals { Places }
import ./fitting { Fit }
import ./refusal { Refusal }
import ./request { Request, Sheet }
import ./rounding
import ./sheet { Drawing }

// What --svg asks for. Its path stays with the drawing, so there's never one without the other.
pub data SheetOrder { sheet: Sheet, path: Path }
pub data DrawnSheet { drawing: Drawing, path: Path }

pub data Answer { fit: Fit, sheet: DrawnSheet? }

// The answer has a sheet just when there's an `order` for one.
pub fn work_out(request: Request, places: Places?, order: SheetOrder?) -> Answer {
  // The cap is the fit of the pattern, and is rounded just when that was asked for.
  claim if succeeds and fitting.fit(request) returns first {
    if places is some(count) {
      rounding.round(request, first, count) returns shown and identical(result.fit, shown)
    } else {
      identical(result.fit, first)
    }
  }

  // With no fit, there's only a cap if rounding makes one, and the refusal stands if it doesn't.
  claim if fitting.fit(request) fails refusal {
    if places is some(count) and rounding.round_despite(request, refusal, count) is some(shown) {
      if draw(order, shown) succeeds { succeeds and identical(result.fit, shown) } else { fails }
    } else {
      fails told and identical(told, refusal)
    }
  }

  // Rounding never gets around a fault in the pattern as it's drawn.
  claim if succeeds { fitting.is_sound(request) }

  // The drawing is of that same cap.
  claim if succeeds {
    draw(order, result.fit) returns drawn and identical(result.sheet, drawn)
  }

  // The fit's sheet is refused just as it would be without rounding.
  claim if fitting.fit(request) returns first and draw(order, first) fails refusal {
    fails told and identical(told, refusal)
  }

  // Otherwise, a fit is only held back if it can't be rounded, or can't be drawn once it is.
  claim if fails and fitting.fit(request) returns first and draw(order, first) succeeds {
    places is some(count)
      and (rounding.round(request, first, count) fails _
        or (rounding.round(request, first, count) returns shown and draw(order, shown) fails _))
  }

  first = fitting.fit(request) catch refusal {
    count = places else fail refusal
    rounded = rounding.round_despite(request, refusal, count) else fail refusal
    return with_sheet(rounded, count, order)
  }

  // The sheet is first drawn before any rounding, so that its refusals don't change with --places.
  drawn = draw(order, first)
  count = places else return Answer { fit: first, sheet: drawn }
  with_sheet(rounding.round(request, first, count), count, order)
}

fn with_sheet(rounded: Fit, places: Places, order: SheetOrder?) -> Answer {
  drawn = draw(order, rounded) catch refusal { fail Refusal.rounded_sheet(places, refusal) }
  Answer { fit: rounded, sheet: drawn }
}

fn draw(order: SheetOrder?, fit: Fit) -> DrawnSheet? {
  claim if order is none { succeeds and result is none }
  claim if order is some(asked) {
    if sheet.draw(asked.sheet, fit) returns drawing {
      succeeds and identical(result, some(DrawnSheet { drawing, path: asked.path }))
    } else {
      fails
    }
  }

  asked = try order
  DrawnSheet { drawing: sheet.draw(asked.sheet, fit), path: asked.path }
}
