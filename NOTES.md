# Notes

## Open questions about the spec
- **How may the cap be reshaped?** The spec only says that the height changes and the width doesn't.
  The draft is stretched evenly, at right angles to the line between its underarm ends. So the seam
  below each notch changes its shape too, and the notch is then marked again at its distance.
- **How are notches given?** As two distances along the seam, one from each underarm end. They hold
  for the armhole and the cap alike, so the two can't disagree.
- **May the ease be zero or negative?** The spec says that a cap is "usually" longer, so yes.
- **Is touching the same as crossing?** It's taken to be, since such a piece can't be cut out.
- **What about an armhole that crosses itself?** It's taken as an impossible shape, and refused.
- **What about a draft that touches itself, where a stretch would part it?** It's taken as an
  impossible shape too, and refused as it's drawn, whatever its height. The alternative is to
  check only the fitted cap.
- **What about a cap that's off by just the tolerance, at an end of the range?** A length is only
  known between two bounds, so it's refused as too close to tell. The alternative is to accept it,
  and risk being about a billionth of its length outside the tolerance.
- **What about a cap that's over a million times its own length from the origin?** It's refused if
  its coordinates can't hold the chosen height to a billionth of its length. The alternative is to
  accept any height that they can hold, if it's in the range and the cap fits.

## Rules that must always hold
1. The cap I get measures my armhole plus my ease, within my tolerance.
2. My sleeve's width doesn't change: both underarm ends stay where I drew them.
3. The cap's height is one that I allowed.
4. My notches meet when I sew: each is at its distance from its own underarm end, and all of the
   ease is between them.
5. I never get a cap that crosses itself.
6. If an allowed height fits, I get a cap. If I'm refused, I'm told the true reason and get no curve.

## Other rules that a user may notice
- The search aims for a tenth of the tolerance, so even a draft that already fits may be adjusted.
  More is used at an end of the allowed range of heights.
- If that cap has no seam between its notches, or touches itself, then the exact length is tried,
  then half of the tolerance either way, and then all of it but a few billionths of the length.
  Last come the allowed height that's nearest to the draft's, and a cap that's just long enough for
  its notches. A refusal describes the first cap.
- A curve touches itself where two parts come within a billionth of its size, and at a cusp or a
  corner that's sharper than about 0.4 degrees. A loop or a fold of up to a few millionths of its
  size may be ignored, but a larger one is found however short its segments are. Beside a segment
  that's under a millionth, a gap of a few millionths may count as touching.
- The time grows with the number of segments, but with its square for a curve that winds around
  itself again and again. A spiral of 400 turns takes seconds, and one of 1,600 about a minute.
- An armhole that's drawn as a closed ring touches itself, so it has to be given in two pieces.
- The cap may dip across the line between its ends. Its height is taken on the side that reaches
  farther, and both sides are stretched alike.
- A draft has no height if that's under a billionth of its width, and no width below 1e-100.
- Every field is required, an unknown field is an error, and no number may be beyond ±1e100.
- Numbers in the result aren't rounded, so the curve that's written is the one that was measured.
