# Reviews

## 2027-01-08, at 77b45e0

**No bug was found.**

### What was tried
- 4,000 random budgets, with loops, storage, ties, flows of 0, volumes near 63 bits, shuffled lines and
  names such as `storage` and `10 to 20`. Most had `--shares`, and a tolerance within 0.01 of one place's
  own difference. Every report matched a separate model, and every PNG decoded.
- Seven pictures, by eye, including long names and units, accents, loops and tolerated stubs. No pixels
  were measured.
- 27 spellings of `--tolerance`, and 12 of `--scale`.
- Files: links of all sorts, swapped arguments, the program piped into itself, a budget that's doubled,
  cut short or in UTF-16, a write that fails partway, and a file that appears during painting. None was
  harmed.
- Rivers of up to 1,000 reaches, a tree of 1,000 tributaries, and 1,000 farms with return flows.

### For the owner to decide
Each of these follows a rule or a limit that's written down, but could hurt a user.

1. **Tolerated losses can add up to a large one, unremarked.** Send 10,000 down 20 reaches that each lose
   2%, rounded down. The sea gets 6,683, but with `--tolerance 2` the report has only its scale and
   tolerance lines. Only `--shares` gives the missing 3,317 (33.2%). That's a reason to keep tolerated
   water in the shares, which is the open question in NOTES.md. Should the report give its total too?
2. **Flows that are pasted twice are doubled, with no warning.** Repeat the three lines `H -> W: 1000`,
   `W -> M: 300` and `W -> S: 700`, and the wetland M gets 600. The river W still balances, so nothing
   is flagged. Should a line that exactly repeats another get a warning?
3. **A flow of about a pixel is much fainter than one that's too thin.** At 20 ML to a pixel, a farm's
   20 ML is a pale yellow hair that's easily missed, and it isn't listed. Beside it, 5 ML is a dark
   dashed line, almost two pixels wide. Should such narrow ribbons be darker?
4. **One thin flow can hide another for most of its length.** Give six reaches each a thin flow to an
   evaporation, and another to an aquifer. The evaporation's purple dashes lie under the blue ones until
   the last bend, so the reaches seem to have only seepage. Both are listed.
5. **A very long river takes minutes.** With a farm, rain, seepage and evaporation at each reach, 300
   reaches took 14 s, 600 took 51 s, and 1,000 took 156 s and made a PNG of 830 MB. Each was timed once.
   Should a picture that large get a warning before it's painted?

## 2027-01-08, a second review, at 1347987

**No bug was found.**

### What was tried
- The pixels of 1,500 random pictures, with loops, storage, thin flows and long names. Each place's bar
  was to scale within 0.03 of a pixel. The water on its two sides, its hatching and its storage were
  within a few pixels. No name or gray caption touched the water, and no ink was at the page's edge.
- Seams, in the 1,000 of those with no thin flows. No level sliver ran for 60 pixels. Eight shorter
  ones were looked at closely, and each was the tip of a fork.
- 180 runs without `--tolerance`, against a build of 46aca23. Reports and pictures were the same bytes.
- Crossings, in 320 trees that need none. Two had some, both with tributaries and offtakes.
- Every glyph, by eye, and names with invisible characters or stray accents.
- Odd paths, a full or closed standard output, and two runs that save one picture at once. A run that's
  interrupted keeps the old picture, and leaves a hidden file that the next save removes.
- Dense budgets: 50 districts that all trade, 100 sources by 100 farms, 3 sources by 2,000 farms, and a
  million repeated lines. Each took under 10 s.

### For the owner to decide
These also follow written rules or limits, and are numbered on from the first review's.

6. **A wetland that got nothing and dried out is shown with a large share.** With `Hills -> Sea: 1000`,
   `Hills -> Marsh: 0` and `storage: Marsh: 300 to 0`, `--shares` says `wetlands: 300 (23.1%)`. A reader
   could take that for water that was delivered. Should the shares say how much of it was the wetlands'
   own storage?
7. **Water that goes round a loop widens the tolerance.** A dam gets 1,000 and lets 800 go. It also pumps
   9,000 to a pond, and gets it all back. Its label is then 10,000, so `--tolerance 2` lets off the loss
   of 200, which is a fifth of the river. Should water that comes back count toward the tolerance?
8. **A trickle out of an outlet makes all the rest of its water unaccounted.** With
   `Hills -> Estuary: 1000` and `Estuary -> Air: 5`, the report has `loss at Estuary: 995`, and the shares
   have `outlets: 0 (0.0%)`. Should an outlet keep what it doesn't pass on, as a wetland does?
9. **A river that's too wide to draw can take 7 GB to be refused.** 5,000 reaches in a row are refused in
   0.1 s. If each also has a flow to one evaporation, the same refusal takes 98 s and 6.9 GB. That was
   measured once, and isn't counted as a bug because few budgets could be that long. Should such a
   river be refused at once?
