# Reviews

## 2027-01-08, at 77b45e0

**No bug was found.**

### What was tried
- 4,000 random budgets, with loops, storage, ties, flows of 0, volumes near 63 bits, shuffled lines and
  names such as `storage` and `10 to 20`. Most had `--shares`, and a tolerance within 0.01 of one place's
  own difference. Every report matched a separate model, and every PNG decoded.
- Seven pictures, by eye, including long names and units, accents, loops and tolerated stubs. No pixels
  were measured.
- 27 spellings of `--tolerance`, and 12 of `--scale`.
- Files: links of all sorts, swapped arguments, the program piped into itself, a budget that's doubled,
  cut short or in UTF-16, a write that fails partway, and a file that appears during painting. None was
  harmed.
- Rivers of up to 1,000 reaches, a tree of 1,000 tributaries, and 1,000 farms with return flows.

### For the owner to decide
Each of these follows a rule or a limit that's written down, but could hurt a user.

1. **Tolerated losses can add up to a large one, unremarked.** Send 10,000 down 20 reaches that each lose
   2%, rounded down. The sea gets 6,683, but with `--tolerance 2` the report has only its scale and
   tolerance lines. Only `--shares` gives the missing 3,317 (33.2%). That's a reason to keep tolerated
   water in the shares, which is the open question in NOTES.md. Should the report give its total too?
2. **Flows that are pasted twice are doubled, with no warning.** Repeat the three lines `H -> W: 1000`,
   `W -> M: 300` and `W -> S: 700`, and the wetland M gets 600. The river W still balances, so nothing
   is flagged. Should a line that exactly repeats another get a warning?
3. **A flow of about a pixel is much fainter than one that's too thin.** At 20 ML to a pixel, a farm's
   20 ML is a pale yellow hair that's easily missed, and it isn't listed. Beside it, 5 ML is a dark
   dashed line, almost two pixels wide. Should such narrow ribbons be darker?
4. **One thin flow can hide another for most of its length.** Give six reaches each a thin flow to an
   evaporation, and another to an aquifer. The evaporation's purple dashes lie under the blue ones until
   the last bend, so the reaches seem to have only seepage. Both are listed.
5. **A very long river takes minutes.** With a farm, rain, seepage and evaporation at each reach, 300
   reaches took 14 s, 600 took 51 s, and 1,000 took 156 s and made a PNG of 830 MB. Each was timed once.
   Should a picture that large get a warning before it's painted?
