# Notes

## Open questions about the spec
None.

## Rules that must always hold
1. The cap I get measures my armhole plus my ease, within my tolerance.
2. My sleeve's width doesn't change: both underarm ends stay where I drew them.
3. The cap's height is one that I allowed.
4. My notches meet when I sew: each is at its distance from its own underarm end, and all of the
   ease is between them.
5. I never get a cap that crosses itself.
6. If an allowed height fits, I get a cap, though with `--places` the search has the limit that
   README.md gives. If I'm refused, I'm told the true reason and get no curve.
7. Every point of my cutting line is the allowance away from the nearest point of the seam, within
   0.1 mm, and the line never crosses itself or the seam.
8. The seam and the notches on my sheet are those of the printed cap, at true size and never
   mirrored.
9. My shoulder notch is between the other two, and shares the ease as I asked.
10. No number in a result that I get with `--places N` has more than N decimal places.
11. Without `--places`, I get just what I got before there was such an option, apart from rule 12.
12. `--svg` never replaces a pattern.
13. With `--places`, the figures, the notches and the sheet's marks all describe the printed cap.

## Other rules that a user may notice
The owner has settled these:
- With `--places`, the rules hold for the cap as it's printed.
- A notch is found at its distance along the printed cap, and only then rounded. It's allowed no
  more drift than that.
- The draft is stretched evenly, at right angles to the line between its underarm ends. So the seam
  below each notch changes its shape too, and the notch is then marked again at its distance.
- The front and back notches are given as distances along the seam, one from each underarm end. They
  hold for the armhole and the cap alike.
- The ease may be zero or negative.
- Touching is the same as crossing.
- An armhole that crosses itself is refused.
- A draft that touches itself is refused as it's drawn, even if a stretch would part it.
- A cap that's off by just the tolerance, at an end of the range, is refused as too close to tell.
- A cap that's over a million times its own length from the origin is refused if its coordinates
  can't hold the chosen height to a billionth of its length.
- If a seam curls around one of its ends, the crown's side is the one that faces up at the crown.
- An allowance of under 0.05 mm is drawn as 0.05 mm, which keeps the line clear of the seam.
- The cutting line uses up to 0.095 mm to reach an end that's a little too near to another part of
  the seam.

The fit:
- The search aims for a tenth of the tolerance, so even a draft that already fits may be adjusted.
  More is used at an end of the allowed range of heights.
- If that cap has no seam between its notches, or touches itself, then the exact length is tried,
  then half of the tolerance either way, and then all of it but a few billionths of the length.
  Last come the allowed height that's nearest to the draft's, and a cap that's just long enough for
  its notches. A refusal describes the first cap.
- A curve touches itself where two parts come within a billionth of its size, and at a cusp or a
  corner that's sharper than about 0.4 degrees. A loop or a fold of up to a few millionths of its
  size may be ignored, but a larger one is found however short its segments are. Beside a segment
  that's under a millionth, a gap of a few millionths may count as touching.
- The time grows with the number of segments, but with its square for a curve that winds around
  itself again and again. A spiral of 400 turns takes seconds, and one of 1,600 about a minute.
- An armhole that's drawn as a closed ring touches itself, so it has to be given in two pieces.
- The cap may dip across the line between its ends. Its height is taken on the side that reaches
  farther, and both sides are stretched alike.
- A draft has no height if that's under a billionth of its width, and no width below 1e-100.
- Every field but `shoulder` and `sheet` is required, a null or an unknown field is an error, and no
  number may be beyond ±1e100.
- Without `--places`, numbers are written in full, so the curve is the one that was measured.

The shoulder and the sheet:
- A shoulder that's within a billionth of the seam's length of another notch is on it, and refused.
- The two sides tie for the crown if they differ by under a billionth of the cap's width or height.
- At an underarm end, a handle that's under a millionth of the cap's length doesn't set the seam's
  direction, since it's put down to rounding.
- The cutting line is made of short straight steps, and is usually within 0.01 mm of the allowance.
- A hollow whose mouth is no wider than twice the allowance is left out, however wide it is inside.
  A notch in there is still marked to the nearest point of the cutting line, even across the seam.
- The sheet is one page, as large as the drawing needs. The notches' labels are inside the seam, so
  they stay on the piece when it's cut out.
- A sheet for a smooth cap of 100,000 segments takes under a second. One with as many sharp corners
  takes up to half a minute at 10 mm, and longer with a far wider allowance.
- FILE is looked at for a pattern before the input is read, and again just before it's replaced. If
  it can't be read, it may hold one, so the sheet isn't saved and the exit code is 3.
- FILE is replaced whole or not at all. It stays written if the result then can't be printed.

Decimal places:
- `--places N` takes 0 to 6, and rounds each number of the result on its own, with a tie going away
  from zero. No number has trailing zeros or an exponent, and zero has no minus sign.
- The four figures are measured from the cap as it's printed, and then rounded. It's the curve
  that's held to the tolerance and the allowed heights, and not those rounded figures.
- An underarm end that's drawn with more than N places is refused, since rounding would move it.
- Any allowed height counts if its rounded cap keeps the rules, so a pattern that's refused without
  `--places` may get a cap with it. But a fault in the draft or the armhole is always refused.
- Rounding makes a cap of many short segments jagged, which lengthens it, so it may come out lower.
- The sheet has no say in the height. If it's refused, no other cap is tried.
- Two notches may not round to the same point.
- The sheet's marks start on the seam, at the notches as they are before they're rounded.
- A refusal describes the first cap. Every other one, even a sheet's, comes before one for rounding,
  and its figures ignore N.
- A traced cap of 10,000 segments takes no more than about five times as long as without `--places`.
