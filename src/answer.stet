// Works out all that a run prints and draws, and decides which refusal comes first.
import ./decimals { Places }
import ./fitting { Fit }
import ./refusal { Refusal }
import ./request { Request, Sheet }
import ./rounding
import ./sheet { Drawing }

pub data Answer { fit: Fit, drawing: Drawing? }

// There's only a drawing if a sheet is `asked` for.
pub fn work_out(request: Request, places: Places?, asked: Sheet?) -> Answer {
  // The cap is the fit of the pattern, and is rounded just when that was asked for.
  claim if succeeds and fitting.fit(request) returns first {
    if places is some(count) {
      rounding.round(request, first, count) returns shown and identical(result.fit, shown)
    } else {
      identical(result.fit, first)
    }
  }

  // With no fit, there's only a cap if rounding makes one, and the refusal stands if it doesn't.
  claim if fitting.fit(request) fails refusal {
    if places is some(count) and rounding.round_despite(request, refusal, count) is some(shown) {
      if draw(asked, shown) succeeds { succeeds and identical(result.fit, shown) } else { fails }
    } else {
      fails told and identical(told, refusal)
    }
  }

  // Rounding never gets around a fault in the pattern as it's drawn.
  claim if succeeds { fitting.is_sound(request) }

  // The drawing is of that same cap.
  claim if succeeds {
    draw(asked, result.fit) returns drawn and identical(result.drawing, drawn)
  }

  // The fit's sheet is refused just as it would be without rounding.
  claim if fitting.fit(request) returns first and draw(asked, first) fails refusal {
    fails told and identical(told, refusal)
  }

  // Otherwise, a fit is only held back if it can't be rounded, or can't be drawn once it is.
  claim if fails and fitting.fit(request) returns first and draw(asked, first) succeeds {
    places is some(count)
      and (rounding.round(request, first, count) fails _
        or (rounding.round(request, first, count) returns shown and draw(asked, shown) fails _))
  }

  first = fitting.fit(request) catch refusal {
    count = places else fail refusal
    rounded = rounding.round_despite(request, refusal, count) else fail refusal
    return with_sheet(rounded, count, asked)
  }

  // The sheet is first drawn before any rounding, so that its refusals don't change with --places.
  drawing = draw(asked, first)
  count = places else return Answer { fit: first, drawing }
  with_sheet(rounding.round(request, first, count), count, asked)
}

fn with_sheet(rounded: Fit, places: Places, asked: Sheet?) -> Answer {
  drawing = draw(asked, rounded) catch refusal { fail Refusal.rounded_sheet(places, refusal) }
  Answer { fit: rounded, drawing }
}

fn draw(asked: Sheet?, fit: Fit) -> Drawing? {
  claim if asked is none { succeeds and result is none }
  claim if asked is some(wanted) {
    if sheet.draw(wanted, fit) returns drawn {
      succeeds and identical(result, some(drawn))
    } else {
      fails
    }
  }

  sheet.draw(try asked, fit)
}
