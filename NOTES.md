# Notes

## Open questions
- What should happen to a river that would fit, but for the wide bends that its steep ribbons need? It's
  still refused slowly, if it also has long flows: 3,000 reaches that each have three farms and evaporation
  take 45 s and 2.6 GB. A bend's width is known only after the whole layout, so a quicker refusal would be
  a guess, and might refuse something that fits. It could instead be drawn, with narrower bends.

## Rules that must always hold
1. At every junction, the water drawn going in equals the water drawn coming out, counting all its
   stubs, plain and hatched.
2. Water that my budget doesn't account for is shown as a hatched stub, and no other water is.
   So storage is never hatched, and a difference that's within tolerance still is.
3. Every ribbon is drawn to the same scale, along its whole length.
4. No flow vanishes: one that's too thin for the scale is dashed and listed.
5. Background never shows between ribbons that run side by side.
6. Every place has a label, and no label covers a ribbon or another label.
7. A budget with a mistake in it is refused with the line's number, and no file is harmed.
8. No file that holds anything but a PNG is ever overwritten.
9. A flow is cut only if it's a smallest flow of some loop.
10. In the shares, water in equals water out exactly. Each side's percents add up to 100.0, unless the
    total is 0.
11. A gain or loss beyond the tolerance is always reported and captioned in full.
12. Without `--tolerance`, every gain and loss is reported and captioned, and no tolerance is stated.
13. Every unaccounted gain or loss counts under "Unaccounted water:" or "Within tolerance:", and never
    both.

## Other rules
- A budget's lines may come in any order, though that decides which of a loop's equal flows is cut.
- A comment is a whole line that starts with `#`.
- Lines end with LF or CR LF. Any other line break between words, such as a bare CR, is a mistake.
- Names match whatever their case and spacing, and can't contain `:` or `->`, or start with `#`.
- A volume is digits alone, since "1,500" means different things in different countries. All the
  flows and changes in storage together have to fit in 63 bits. What a place holds isn't added in,
  but has to fit in 63 bits too, or it's a mistake on that line.
- A storage line's `storage` and `to` may be in any case. A place's second storage line is a mistake,
  and so is one at an evaporation or an outlet, even if it gives no change.
- Lines with the same giver and receiver are added into one ribbon. A place can't flow to itself.
- A repeated line's volume is compared as a number, so `060` repeats `60`. Warnings of repeats come once
  the picture is saved, after any about the font.
- A budget with no flows is refused, even if it has storage.
- A flow of 0 is dashed and listed, and a place with no flows is still labeled, so that a wetland that
  got nothing can be seen.
- Thin flows and stubs that lie together are dashed over one another, so they look like one line, and
  near a bar like a solid one. Only the list and the captions tell them apart.
- A stub that's under a pixel thick is dashed and listed, as in `use at Millbrook: 2 ML`. Thin stubs of
  all sorts follow the thin flows, in the order of their places. A place's storage is listed before its
  other stub, as in `from storage at Hume Dam: 3 GL`.
- On its side of a bar, storage lies just below the flows, and any other stub lies below that. Their
  captions are under the bar, with storage's first. A place with any stub has its name above it.
- Storage is in the key only if some place has a storage stub.
- A used, discharged or supplied stub has its place's hue, in a shade between that of its ribbons and
  its bar's.
- Stored, used, discharged and supplied water is captioned in gray. The last three aren't in the key.
  The report lists such a stub only if it's thin.
- A place's label gives the larger of what it receives and what it passes on, counting storage. The
  default scale goes by that too. Its bar is at least 4 pixels tall.
- Thickness is measured vertically, so a steep ribbon looks narrower than a level one. It never
  narrows beyond a hairline, of 0.6 of a pixel across the slope.
- A ribbon has the color of the town, farm, wetland or evaporation that it goes to, or else of the
  place that it comes from. Where ribbons cross, their colors are mixed and darkened.
- Where a thin flow runs along a narrow one of the same dark color, its dashes may not show until the two
  part. The key has only the light colors.
- `--scale` has at most two decimal places.
- `--tolerance` is digits, with at most two after a point. So `2.500`, `+2` and `1e1` are wrong options.
- A stub that's within tolerance has no caption at all, and no room is kept for one. It still puts
  "unaccounted" in the key.
- In the picture, the tolerance is stated under the scale bar.
- In the picture, the shares come last, below the key. Each has the color of its kind's ribbons or of
  storage, or is hatched if it's unaccounted. Outlets have the river's color.
- A picture that would be over a million pixels wide or tall is refused, since common PNG readers
  couldn't open it. A river counts as too long, and is refused at once, if its places and labels wouldn't
  fit even with the narrowest bends between them.
- The font has ASCII and the common Latin accents. Any other character is drawn as a box, with a warning.
  So is a second accent over a capital, which there's no room for.
- A file that may not be replaced is only reported once the budget and the scale have been accepted.
- The picture is always a PNG, whatever its name, and the same budget always gives the same one.
