# Reviews
Bugs 1 to 5 below are fixed. So are the gaps about the four figures, the printed `cap_height`, a
notch's two units and a slow refusal. Bug 6 and the other points for the owner are still open.

## 2027-01-07, at 521facb
I ran the built program against a separate model of lengths, heights, notches and the sheet. That
took 2,000 variants of the blouse with `--places`, in mm, cm and inches, and about 15,000 plain and
wild caps with `--svg`, turned and flipped. I also tried ties, odd values of N, caps of up to 100,000
segments, input that's cut short or doubled, links, a full disk, and piping the program into itself.

Nothing panicked, no curve missed its tolerance or heights, no cutting line strayed, and no number
had too many places. Without `--places`, I found no wrong fit, and no false refusal for a crossing
or an allowance. Four bugs turned up.

### 1. `--svg` destroys a pattern that's read from standard input
    sed 's/"ease"/"sheet": {"unit": "mm", "allowance": 10}, &/' examples/blouse.json > p.json
    tmp/main --svg p.json < p.json

**Right:** exit with 2 and leave p.json alone. NOTES.md says that `--svg` may not name the pattern's
own file, and `--svg p.json p.json` is refused for that.

**Seen:** it exits with 0, and p.json now holds the SVG, so the pattern is lost. The same happens
with `-` as the file.

### 2. With `--places`, a notch can be drawn wholly off the piece
This is the blouse in centimetres, run with `--places 0 --svg cap.svg`:

    {"armhole": [[[0,0],[3.5,0],[5.8,2.5],[5.8,7],[5.8,11],[5,15],[3.8,18.5]],
                 [[0,0],[2.8,0.2],[4.8,3.5],[4.8,8.5],[4.8,12.5],[4.4,16.5],[3.6,20]]],
     "cap": [[0,0],[3.5,0],[5.5,2],[7.2,5.2],[9.2,9],[11.5,12],[16.5,12],[21.5,12],[24,9.2],
             [26.4,5.6],[28.4,2.6],[30.5,0],[34,0]],
     "ease": 1.5, "tolerance": 0.2, "cap_height": {"min": 11, "max": 16},
     "notches": {"front": 8, "back": 9.5}, "sheet": {"unit": "cm", "allowance": 0.6}}

**Right:** a sheet whose back notch is on the piece, or a refusal that says why. The sheet's ticket
asks for a mark from the seam to the cutting line, and NOTES.md says that the labels stay on the
piece when it's cut out. It only lets a mark start "a little off the seam".

**Seen:** it exits with 0. The back notch, [27, 6], is 8.3 mm outside the seam, and the allowance is
6 mm. Its mark runs from (280, 86) inward to the cutting line at (278.2, 87.3), and its label is
farther out still. Both are cut away, so the piece has no back notch. With an allowance of 1 cm, the
mark is a stub of 1.7 mm.

### 3. `--places` refuses a pattern that has a rounded cap that fits
    sed 's/"ease": 25/"ease": 19/' examples/blouse.json | tmp/main --places 0

**Right:** a cap, by rule 6, since NOTES.md holds the rules to the cap as it's printed. The draft at
a height of 136.2 rounds to the cap below, which is 136 high and 0.019 short, with a tolerance of
0.1. Given as the draft, with both limits at 136, the program accepts it at `--places 0`.

    [[0,0],[35,0],[55,23],[72,59],[92,102],[115,136],[165,136],[215,136],[240,104],[264,64],
     [284,30],[305,0],[340,0]]

**Seen:** it exits with 1: "the rounded cap would miss the armhole plus ease by 0.116". An ease of 8
is refused too, though a height of 128.48 rounds to a cap that's only 0.002 short. NOTES.md warns of
missing a height *between* the 41 that are tried, but these lie beyond them: before rounding, they
miss the tolerance. Of 277 random patterns whose rounded cap was refused, 35 had such a height.

### 4. With `--places`, the shoulder notch can come before the front one
This is in inches, run with `--places 0`. It needs two notches within about a unit of each other.

    {"armhole": [[[0,0],[1.38,0],[2.28,0.98],[2.28,2.76],[2.28,4.33],[1.97,5.91],[1.5,7.28]],
                 [[0,0],[1.1,0.08],[1.89,1.38],[1.89,3.35],[1.89,4.92],[1.73,6.5],[1.42,7.87]]],
     "cap": [[0,0],[1.1,0],[2,0.9],[2.6,1.8],[3.7,3.4],[4.4,4.7],[6.3,4.6],[8.2,4.8],[9.7,3.7],
             [10.4,2.2],[10.9,0.9],[12.1,0.3],[13,0]],
     "ease": 0.5, "tolerance": 0.5, "cap_height": {"min": 4.33, "max": 6.3},
     "notches": {"front": 8.25, "back": 3.75}, "shoulder": {"front_pieces": 1, "front_share": 0.5}}

**Right:** a shoulder notch that's between the other two, by rule 9, or a refusal.

**Seen:** it exits with 0, with `front_notch` [6, 5] and `shoulder_notch` [6, 6]. Their nearest points
on the printed cap are 8.72 and 8.37 from the front underarm, so they're in the wrong order.

### For the owner to decide
README.md or NOTES.md allows each of these, but they could hurt a user.
- **The four figures needn't describe the printed cap,** and they're what goes on a specification
  sheet. The pattern in bug 2, with an ease of 2 and a tolerance of 1, prints `cap_length` 46 and
  `error` 0 for a cap that measures 46.88 and is 0.61 too long.
- **The printed `cap_height` can be outside the allowed range.** Give the blouse the cap
  `[[0,0],[70,0],[70,120],[170,121],[270,122],[270,0],[340,0]]`, an ease of 24, a tolerance of 1 and
  a greatest height of 141.6. `--places 0` prints 142, for a cap that's 141.02 high.
- **A fixed height can be refused at every N,** so asking for more places doesn't help. Give the
  pattern in bug 2 a tenth of that cap, an ease of 2, a tolerance of 0.5, and 13.8 as both limits.
  It fits without `--places`, but even at 6 it's "0.000000280 above the greatest allowed height".
- **Two units of the last place is a wide limit for a notch,** whatever the tolerance. In bug 2, the
  back notch is 2.9 mm along the seam from where it belongs, with a tolerance of 2 mm.
- **An underarm end with more than N places is always refused.** So a sleeve that's 13.375 inches
  wide can't have `--places 2`, even if the tolerance is 0.03 and the end would move by 0.005.
- **A refusal can be slower than the ten seconds that NOTES.md gives.** The blouse's cap as 100,000
  straight segments takes 42 s to be refused at `--places 3`.

## 2027-01-07, a second review, at cc2fb89
The code is the same as above, so I looked where that review didn't:
- 3,000 sleeves from full size down to a doll's, against the build from before `--places`. Without
  the option, every result, refusal and sheet was the same, byte for byte. I also checked where the
  labels and the grain line fall, and with `--places`, the lengths and the notches.
- 4,000 sheets with exact ties, such as a slot that's just twice the allowance wide, or a hollow
  whose radius is the allowance. All were drawn, and no point that I sampled strayed.
- 6,000 caps on a coarse grid, at sizes from 1e-90 to 1e90, some flattened to a height of 0. Nothing
  panicked or hung, and no number had too many places.
- Traced caps and armholes, of 500 to 10,000 slightly uneven segments.
- Repeated and misplaced options, odd file names, a named pipe, a closed output, repeated fields, a
  byte-order mark and deep nesting.

I found no wrong fit or cutting line. Two more bugs turned up, numbered on from those above.

### 5. `--places` takes over five minutes to refuse a cap that's fitted in seconds
This makes the blouse's cap as a tracing would give it: 10,000 short curves, with coordinates to
0.01 mm, in a file of 500 KB.

    python3 - > traced.json <<'END'
    import json
    p = json.load(open("examples/blouse.json")); c = p["cap"]; n = 7500
    at = lambda s, t: [round((1-t)**3*a + 3*(1-t)**2*t*b + 3*(1-t)*t*t*d + t**3*e, 2)
                       for a, b, d, e in zip(*s)]
    p["cap"] = [c[0]] + [at(c[i:i+4], k / n) for i in (0, 3, 6, 9) for k in range(1, n + 1)]
    print(json.dumps({**p, "tolerance": 0.5}))
    END
    tmp/main --places 2 traced.json

**Right:** an answer in seconds. Without the option it's fitted in 6 s, and with `--places 3` in
13 s. NOTES.md says that trying all 41 heights takes about ten seconds for ten times as many segments.

**Seen:** it's silent for over 5 minutes, and then exits with 1: "the rounded cap would miss the
armhole plus ease by 1.493". `--places 1` takes as long, though it misses by 108. Another traced
cap, of 4,000 segments, took 52 s to be refused and 2 s without the option. This is the last gap in
the review above, but far slower, and on a far smaller cap.

### 6. The result is lost, with exit code 0, if it's sent to the sheet's file
    sed 's/"ease"/"sheet": {"unit": "mm", "allowance": 10}, &/' examples/blouse.json > p.json
    tmp/main --svg out p.json > out

**Right:** an exit code other than 0, and the reason. README.md gives 3 if the output was lost. It
takes a slip by the user, and running it again mends it, so this one is minor.

**Seen:** it exits with 0 and says nothing. `out` holds only the SVG, and the result is nowhere.

### For the owner to decide
- **A notch in a dart is marked at the dart's mouth, wherever in the dart it is.** NOTES.md allows
  this. Take a cap of straight lines through (0, 0), (120, 120), (162, 130), (170, 70), (178, 130),
  (220, 120) and (340, 0), with an allowance of 10 mm. Shoulders at 250 and 272 along the seam get
  marks of 43 and 65 mm that end at the same point of the cutting line, so they're cut alike.
- **Labels don't shrink, so on a doll's sleeve they leave their notches.** On the blouse at an eighth
  of its size, with a shoulder, `back` is written below the underarm line, 13 mm from its notch, on a
  cap that's 17.5 mm high. With notches at 150 and 160 before scaling, `shoulder` is nearest to the
  front notch. At full size, only a notch at about 0 had a label that hung off the piece.
- **Another program's rounding noise rules out `--places` altogether.** The blouse with its last
  point at `[340, 1e-14]` fits, but even `--places 6` "would move the underarm end". This follows
  from the gap above about underarm ends, but here asking for more places can't help.
