// Works out all that a run prints and draws, and decides which refusal comes first.
import ./decimals { Places }
import ./fitting
import ./refusal { Refusal }
import ./request { Request, Sheet }
import ./rounding { Marked }
import ./sheet { Drawing }
import ./shoulder

pub data Answer { marked: Marked, drawing: Drawing? }

// There's only a drawing if a sheet is `asked` for.
pub fn work_out(request: Request, places: Places?, asked: Sheet?) -> Answer {
  // The cap is the fit of the pattern, and is rounded just when that was asked for.
  claim if succeeds and first_cap(request) returns first {
    if places is some(count) {
      rounding.round(request, first.fit, count) returns shown and identical(result.marked, shown)
    } else {
      identical(result.marked, first)
    }
  }

  // With no fit, there's only a cap if rounding makes one, and the refusal stands if it doesn't.
  claim if first_cap(request) fails refusal {
    if places is some(count) and rounding.round_despite(request, refusal, count) is some(shown) {
      if draw(asked, shown) succeeds { succeeds and identical(result.marked, shown) } else { fails }
    } else {
      fails told and identical(told, refusal)
    }
  }

  // Rounding never gets around a fault in the pattern as it's drawn.
  claim if succeeds { fitting.is_sound(request) }

  // The drawing is of that same cap.
  claim if succeeds {
    draw(asked, result.marked) returns drawn and identical(result.drawing, drawn)
  }

  // The fit's sheet is refused just as it would be without rounding.
  claim if first_cap(request) returns first and draw(asked, first) fails refusal {
    fails told and identical(told, refusal)
  }

  // Otherwise, a fit is only held back if it can't be rounded, or can't be drawn once it is.
  claim if fails and first_cap(request) returns first and draw(asked, first) succeeds {
    places is some(count)
      and (rounding.round(request, first.fit, count) fails _
        or (rounding.round(request, first.fit, count) returns shown and draw(asked, shown) fails _))
  }

  first = first_cap(request) catch refusal {
    count = places else fail refusal
    rounded = rounding.round_despite(request, refusal, count) else fail refusal
    return with_sheet(rounded, count, asked)
  }

  // The sheet is first drawn before any rounding, so that its refusals don't change with --places.
  drawing = draw(asked, first)
  count = places else return Answer { marked: first, drawing }
  with_sheet(rounding.round(request, first.fit, count), count, asked)
}

fn first_cap(request: Request) -> Marked {
  claim if fitting.fit(request) returns fitted and shoulder.notch(request, fitted) returns notch {
    succeeds and identical(result, Marked { fit: fitted, shoulder_notch: notch })
  } else {
    fails
  }

  fit = fitting.fit(request)
  Marked { fit, shoulder_notch: shoulder.notch(request, fit) }
}

fn with_sheet(rounded: Marked, places: Places, asked: Sheet?) -> Answer {
  drawing = draw(asked, rounded) catch refusal { fail Refusal.rounded_sheet(places, refusal) }
  Answer { marked: rounded, drawing }
}

fn draw(asked: Sheet?, marked: Marked) -> Drawing? {
  claim if asked is none { succeeds and result is none }
  claim if asked is some(wanted) {
    if sheet.draw(wanted, marked.fit, marked.shoulder_notch) returns drawn {
      succeeds and identical(result, some(drawn))
    } else {
      fails
    }
  }

  sheet.draw(try asked, marked.fit, marked.shoulder_notch)
}
