# Notes

## Open questions
- **Is the water that a town uses up "unaccounted"?** The spec doesn't say what a junction is. Here,
  any place that both receives and passes on water is one. So a town that takes 100 and returns 60
  has a stub of 40, until the budget says where the 40 went.
- **How should water that flows back upstream be drawn?** The spec has no loops. Here, the flow that
  closes a loop is cut in two, and each loose end is labeled with the place at the other.
- **How thin is too thin?** Here, less than one pixel.

## Rules that must always hold
1. At every junction, the water drawn going in equals the water drawn coming out, counting any stub.
2. Water that my budget doesn't account for is shown as a hatched stub, and no other water is.
3. Every ribbon is drawn to the same scale, along its whole length.
4. No flow vanishes: one that's too thin for the scale is dashed and listed.
5. Background never shows between ribbons that run side by side.
6. Every place has a label, and no label covers a ribbon or another label.
7. A budget with a mistake in it is refused with the line's number, and no file is harmed.

## Other rules
