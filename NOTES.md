# Notes

## Rules that must always hold
1. At every junction, the water drawn going in equals the water drawn coming out, counting all its
   stubs, plain and hatched.
2. All water that the budget doesn't account for is shown as a hatched stub, even if it's within
   tolerance, and no other water is.
3. Every unaccounted gain or loss is reported once. If it's within a tolerance that was given, it counts
   under "Within tolerance:". Otherwise it's listed under "Unaccounted water:" and captioned, in full.
   A tolerance is stated only if one was given.
4. Every ribbon is drawn to the same scale, along its whole length.
5. No flow vanishes: one that's too thin for the scale is dashed and listed.
6. Background never shows between ribbons that run side by side.
7. Every place has a label, and no label covers a ribbon or another label.
8. A budget with a mistake in it is refused with the line's number, and no file is harmed.
9. No file that holds anything but a PNG is ever overwritten.
10. A flow is cut only if it's a smallest flow of some loop.
11. In the shares, water in equals water out exactly. Each side's percents add up to 100.0, unless the
    total is 0.

## Other rules

**Reading a budget**
- Its lines may come in any order. A comment is a whole line that starts with `#`.
- Lines end with LF or CR LF. Any other line break between words, such as a bare CR, is a mistake.
- Names match whatever their case and spacing, and can't contain `:` or `->`, or start with `#`.
- A volume is digits alone, since "1,500" means different things in different countries. It's compared
  as a number, so `060` repeats `60`.
- All the flows and changes in storage together have to fit in 63 bits. What a place holds isn't added
  in, but has to fit in 63 bits too, or it's a mistake on that line.
- A storage line's `storage` and `to` may be in any case. One that isn't allowed is a mistake even if it
  gives no change.
- A place can't flow to itself, and a budget with no flows is refused.

**Options and messages**
- `--scale` has at most two decimal places.
- `--tolerance` is digits, with at most two after a point. So `2.500`, `+2` and `1e1` are wrong options.
- A file that may not be replaced is only reported once the budget and the scale have been accepted.
- Warnings come once the picture is saved, with those about the font before those about repeats.

**Ribbons**
- A flow of 0 is dashed and listed, and a place with no flows is labeled, so that a wetland that got
  nothing can be seen.
- Thin flows and stubs that lie together are dashed over one another, so they look like one line, and
  near a bar like a solid one. Beside a narrow flow of the same dark color, a thin flow's dashes may
  not show until the two part.
- Thickness is measured vertically, so a steep ribbon looks narrower than a level one. It never
  narrows beyond a hairline, of 0.6 of a pixel across the slope.
- A ribbon has the color of the town, farm, wetland or evaporation that it goes to, or else of the
  place that it comes from. An outlet has the river's color. Where ribbons cross, their colors are mixed
  and darkened.

**Places and stubs**
- A place's label gives the larger of what it receives and what it passes on. The default scale goes
  by that too. Its bar is at least 4 pixels tall.
- On its side of a bar, storage lies just below the flows, and any other stub lies below that. Their
  captions are under the bar, with storage's first. A place with any stub has its name above it.
- A plain stub's caption is gray. A stub that's within tolerance has none, and no room is kept for one.
- A used, discharged or supplied stub's shade is between that of its place's ribbons and its bar's.
- A stub that's under a pixel thick is dashed and listed, as in `use at Millbrook: 2 ML`. Thin stubs
  follow the thin flows, in the order of their places, and a place's storage comes before its other
  stub. The report lists no other plain stub.

**The page**
- The tolerance is stated under the scale bar.
- The key has the light color of each kind of place in the budget, apart from outlets. It has storage
  if some place has a storage stub, and "unaccounted" if some stub is hatched. It has no other stub.
- The shares come last, below the key. Each has the color of its kind's ribbons or of storage, or is
  hatched if it's unaccounted.
- A picture that would be over a million pixels wide or tall is refused, since common PNG readers
  couldn't open it. A river counts as too long if its places and labels wouldn't fit even with the
  narrowest bends between them.
- The font has ASCII and the common Latin accents. Any other character is drawn as a box, with a warning.
  So is a second accent over a capital, which there's no room for.
- The picture is always a PNG, whatever its name, and the same budget always gives the same one.
