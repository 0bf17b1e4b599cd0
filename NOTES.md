# Notes

## Open questions about the spec
None.

## Rules that must always hold
With `--places`, these hold for the cap as it's printed.

1. The cap I get measures my armhole plus my ease, within my tolerance.
2. My sleeve's width doesn't change: both underarm ends stay where I drew them.
3. The cap's height is one that I allowed.
4. My notches meet when I sew: each is at its distance along the seam from its own underarm end, on
   the armhole and the cap alike, and all of the ease is between them. A notch drifts from there by
   no more than its own rounding.
5. My shoulder notch is between the other two, and shares the ease as I asked.
6. I never get a cap that crosses or touches itself.
7. If an allowed height fits, I get a cap, though with `--places` the search has the limit that
   README.md gives. If I'm refused, I'm told the true reason and get no curve.
8. The figures, the notches and the sheet all describe the printed cap, and the sheet shows it at
   true size and never mirrored.
9. Every point of my cutting line is the allowance away from the nearest point of the seam, within
   0.1 mm, and the line never crosses itself or the seam.
10. No number in a result that I get with `--places N` has more than N decimal places.
11. `--svg` never replaces a pattern.

## Other rules that a user may notice
The owner has settled these:
- The stretch is even, so the seam below each notch changes its shape too.
- A draft that touches itself is refused as it's drawn, even if a stretch would part it.
- A cap that's off by just the tolerance, at an end of the range, is refused as too close to tell.
- A cap that's over a million times its own length from the origin is refused if its coordinates
  can't hold the chosen height to a billionth of its length.
- If a seam curls around one of its ends, the crown's side is the one that faces up at the crown.
- An allowance of under 0.05 mm is drawn as 0.05 mm, which keeps the line clear of the seam.
- The cutting line uses up to 0.095 mm to reach an end that's a little too near to another part of
  the seam.
- The sheet has no say in the height. If it's refused, no other cap is tried.
- If the sheet's file can't be read, it may hold a pattern, so it isn't replaced and the exit code
  is 3.

The fit:
- The search aims for a tenth of the tolerance, so even a draft that already fits may be adjusted.
  More is used at an end of the allowed range of heights.
- If that cap has no seam between its notches, or touches itself, then the exact length is tried,
  then half of the tolerance either way, and then all of it but a few billionths of the length.
  Last come the allowed height that's nearest to the draft's, and a cap that's just long enough for
  its notches.
- However many caps are tried, with or without `--places`, a refusal describes the first.
- A curve touches itself where two parts come within a billionth of its size, and at a cusp or a
  corner that's sharper than about 0.4 degrees. A loop or a fold of up to a few millionths of its
  size may be ignored, but a larger one is found however short its segments are. Beside a segment
  that's under a millionth, a gap of a few millionths may count as touching.
- The time grows with the number of segments, but with its square for a curve that winds around
  itself again and again. A spiral of 400 turns takes seconds, and one of 1,600 about a minute.
- An armhole that's drawn as a closed ring touches itself, so it has to be given in two pieces.
- The cap may dip across the line between its ends. Its height is taken on the side that reaches
  farther, and both sides are stretched alike.
- A draft has no height if that's under a billionth of its width, and no width below 1e-100.
- In a pattern, a null or an unknown field is an error, and no number may be beyond ±1e100.

The shoulder and the sheet:
- A shoulder that's within a billionth of the seam's length of another notch is on it, and refused.
  Only with `--places` is another height then tried.
- The two sides tie for the crown if they differ by under a billionth of the cap's width or height.
- At an underarm end, a handle that's under a millionth of the cap's length doesn't set the seam's
  direction, since it's put down to noise.
- The cutting line is made of short straight steps, and is usually within 0.01 mm of the allowance.
- A hollow whose mouth is no wider than twice the allowance is left out, however wide it is inside.
  A notch in there is still marked to the nearest point of the cutting line, even across the seam.
- The sheet is one page, as large as the drawing needs. The notches' labels are inside the seam, so
  they stay on the piece when it's cut out. They don't shrink, so on a doll's sleeve they may be far
  from their notches.
- A sheet for a smooth cap of 100,000 segments takes under a second. One with as many sharp corners
  takes up to half a minute at 10 mm, and longer with a far wider allowance.
- The sheet's file is looked at for a pattern before the input is read, and again just before it's
  replaced. It's replaced whole or not at all, and stays written if the result then can't be printed.

Decimal places:
- No rounded number has trailing zeros or an exponent, and zero has no minus sign.
- It's the curve that's held to the tolerance and the allowed heights, and not the rounded figures.
- Rounding makes a cap of many short segments jagged, which lengthens it, so it may come out lower.
- Every other refusal, even a sheet's, comes before one for rounding, and its figures ignore N.
