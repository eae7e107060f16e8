# Reviews

Bugs 1, 2, 3, 6, 8, 9 and 13 are fixed, and the owner has left the others. The questions are all settled:
question 3's curve is refused, and the rest stay as they are. Each review describes the page as it was then.

## 2027-01-09, at 7b88199

Seven bugs, all in reading the prose. The first two give a wrong area under "The boundary closes".
None was found in balancing, the geometry, the search for slips, or saving.

### What was tried

Everything was run on the released page, in Chromium.

- 600 generated parcels, most with curves, against a separate model. The areas, crossings, balanced rows
  and balanced areas all agreed. So did the ticket's balanced areas for cases 1, 3, 4 and 5.
- 367 planted slips. Each got a correction on its own course, and Apply gave the area that was promised.
- 13,000 garbled or half-typed deeds, with no panic. 3,000 courses with a slip took 1.5 s.
- About 250 deeds worded by hand, with curves, cusps, ties, remarks, second parcels and odd characters.
- Undo, New twice, two tabs typing in turn, a reload, saved data cut short, full storage, the download,
  a phone's width, and printing up to 300 courses to PDF.

The tolerance below is 0.1 ft, unless another is given.

- **The corner lot** is `Beginning at a pin; thence North 100 feet; thence CURVE; thence East 55 feet;
  thence South 125 feet; thence West 80 feet to the point of beginning.` With a quarter turn to the
  right, of radius 25 feet, it has 9,866 sq ft.
- **The plain lot** is `Beginning at a pin; thence North 120 feet; thence East 80 feet; thence South 120
  feet; thence West 80 feet to the point of beginning.` It has 9,600 sq ft.

### Bugs, worst first

**1. A place called "the left …" turns a concave curve the wrong way.**

- Input: the corner lot, with `along a curve concave southeasterly having a radius of 25 feet, a central
  angle of 90° and a chord bearing N 45 E to the left right-of-way line of Route 1`.
- Right: 9,866 sq ft. The curve is concave southeasterly, so it turns right, and "left" only names where
  it ends. With `to the left bank of Mill Creek`, the page does give that.
- Seen: "The boundary closes", with 9,509 sq ft, balanced or not, and the table's side is left. The same
  goes for `to the left descending bank of Mill Creek`, `to the left margin of Elm Street` and `to a point
  where the road turns to the left`. With no chord bearing, the lot misses by 50.00 ft, and the first
  correction rewrites Elm Street's left margin as its right.

**2. A curve that's named after a "to" is drawn as a straight line.**

- Input: the corner lot, with any of these.
  - `N 45 E 35.36 feet to a pin, along a tangent curve to the right with a radius of 25 feet`
  - `N 45 E 35.36 feet to a pin, along a 25 foot radius curve to the right`
  - `N 45 E 35.36 feet to a pin, following a curve to the right with a radius of 25 feet`
  - `N 45 E 35.36 feet to a pin, said course being the chord of a curve to the right having a radius of 25
    feet and an arc length of 39.27 feet`
  - `next to the road on a curve to the right, R=25', L=39.27', CB=N 45 E 35.36'`
- Right: 9,866 sq ft, or a refusal. Each runs along its curve, and README.md only passes over one that no
  comma joins to the corner. The first is refused without `tangent`, and the last has 9,866 sq ft with
  `beside` for `next to`.
- Seen: "The boundary closes", with 9,688 sq ft, which leaves out the curve's segment.

**3. A length in words isn't checked against a figure that has a foot mark, before its unit.**

- Input: the plain lot, with `North one hundred twenty (210.00') feet` as its first course. `(210')`,
  `(210 ft.)` and `[210]` do the same.
- Right: refused, by the owner's decision 4, as it is with `(210)`.
- Seen: "The boundary closes", with 9,600 sq ft, and no word that the deed gives two lengths.

**4. The beginning of a curve is taken for the parcel's point of beginning.**

- Input: `Commencing at a pin; thence North 100 feet to the beginning point of a curve; thence along a curve
  to the right with a radius of 25 feet and a central angle of 90°; thence East 55 feet; thence South 125
  feet; thence West 80 feet to the point of beginning.`
- Right: 9,866 sq ft, as with `the beginning of a curve`. README.md calls a curve's start "some other place".
- Seen: the first course becomes a tie, and the lot misses by 100.00 ft. It's told to change 125 to 25, for
  1,866 sq ft. Real ties end early too, at those words and at `the point of beginning of a curve`, `a pin,
  beginning a curve` and `a point of curvature and beginning of a curve`.

**5. A curve that isn't tangent is drawn tangent.**

- Input: `Beginning at a pin; thence North 100 feet; thence along a curve to the right whose center of
  curvature bears S 80 E, having a radius of 25 feet and a central angle of 90°; thence East 51.04 feet;
  thence South 120.28 feet; thence West 80 feet to the point of beginning.`
- Right: refused for want of a chord bearing, as README.md says, and as it is with `whose center bears`.
  The deed is sound: with its chord bearing of N 55 E, it closes with 9,507 sq ft.
- Seen: the chord is drawn N 45° E, and the lot "doesn't close", by 6.16 ft. The same happens to `a
  non-tangent curve` if its hyphen is a word processor's non-breaking one, U+2011.

**6. Half of the offset that places the first corner is drawn as a course.**

- Input: the plain lot, opening with `Beginning at a point North 100 feet and East 50 feet from the SW
  corner of Section 12;`.
- Right: four courses and 9,600 sq ft, as with `a point which is North …`. README.md says that a bearing
  which places the first corner isn't a course if it's worded as an offset.
- Seen: five courses and a gap of 100.00 ft. Changing the sound 120 to 20 is offered as "Most likely".

**7. A whole number of feet "and 00/100" is refused.**

- Input: the plain lot, with `North one hundred twenty and 00/100 (120.00) feet` as its first course.
- Right: 9,600 sq ft. The words and the figure agree, and `and 01/100 (120.01)` is read.
- Seen: "A number is unclear", with advice to make the words agree with their figures.

### For the owner to decide

README.md names each of these limits, but each could hurt a user.

1. **Should the download of an open outline be balanced?** The plain lot with `North 210 feet` misses by
   90 ft. Balanced, its first corner moves 38.57 ft and its last is at 0.00, 0.00. The page says that the
   outline is open, but the download doesn't, and someone may stake corners from it.
2. **Should more words open a second parcel?** The plain lot, opening with `Commencing at`, and followed by
   `LESS: Begin at a pipe;` and a lot of 10 by 20 feet, closes with 200 sq ft, which is the exception's.
   So does `EXCEPT: Beginning 10 feet north of a pipe;`. And `LESS the North 20 feet thereof.` is skipped,
   leaving all 9,600 sq ft, though decision 2 says that an exception is refused.
3. **Should a side that contradicts the concavity be refused?** The corner lot with `a curve to the left,
   concave southeasterly` and a chord bearing closes with 9,509 sq ft. No gap can show that slip.
4. **Should a curve's figures in brackets be checked?** The corner lot with a radius of 25 feet, 90° and
   `(chord N 45 E 53.36 feet)` closes, though the chord should be 35.36.
5. **Should "along the arc" count as a label?** In the corner lot, `a chord bearing of N 45 E, 39.27 feet
   along the arc of said curve` makes 39.27 the chord. The lot is told to change it to 35.27, or at a
   tolerance of 5 ft closes with 10,336 sq ft. `35.36 feet on the chord` is taken for the arc in the same way.
6. **Should a curve with no "thence" always be refused?** The plain lot still closes with 9,600 sq ft with
   `to a pin; along a curve to the right with a radius of 25 feet and a delta of 90°` after its first course.

## 2027-01-09, a second look, at 9cb4819

Eight more bugs, numbered on from the first seven. Bugs 8 and 9 give a wrong area under "The boundary
closes", and bug 10 loses typed words. The code hasn't changed since the first review, whose bugs stand.

### What was tried

Everything was run on the released page, in Chromium, with the lots and the tolerance above.

- About 400 more wordings: fractions and mixed units, marks from word processors, townships, street
  names, coordinates, lists, ways to name the point of beginning, and other words for a curve.
- What the description says after Apply and after "Add this course", each clicked twice.
- Undo after steady typing, and across look-alike characters. A NUL and half a surrogate pair, through a
  reload. Deleting a parcel that's open in another tab.
- Going to a course in a long description, five widths from 320 to 1,400 px, and dark mode. Nothing was
  wrong there, but for a figure of -124980.56 that's a pixel too wide on a phone.
- Shorelines where most courses have a correction. The search took 2 s for 300 courses, 7 s for 600 and
  22 s for 1,000, and never held the page for over 0.6 s.

None of it caused a panic.

### Bugs, worst first

**8. A fraction or some inches after a length's unit are dropped.**

- Input: the plain lot, with `7 rods and two thirds` for both of its lengths of `120 feet`.
- Right: 10,120 sq ft, or a refusal. README.md says that a distance is refused if a piece of it would be
  left over, and `120 feet and one half` is.
- Seen: "The boundary closes", with 9,240 sq ft. These are each read as 120 feet, for 9,600 sq ft in
  place of 9,640:
  - `120 feet and five tenths of a foot`, `120 feet, five tenths` and `one hundred twenty feet and five
    tenths (120.5)`
  - `120 feet and 50/100`, `120 feet and 1/2` and `120 feet ½`
  - `120 feet & 6 inches`, `120 ft. & 6 in.` and `120 feet plus 6 inches`

**9. A course that's "parallel to" a curve, or follows a "curvature", is drawn straight.**

- Input: the corner lot, with any of these.
  - `parallel to said curve to the right, R=25', CB=N 45 E 35.36'`
  - `concentric to said curve to the right, R=25', CB=N 45 E 35.36'`
  - `N 45 E 35.36 feet following the curvature of the road`
- Right: 9,866 sq ft for the first two, as with `with` for `to`. They give their own radius and chord, and
  don't go to a curve. The third should be refused, as it is with `the curve of the road`.
- Seen: "The boundary closes", with 9,688 sq ft.

**10. Undo can't bring back words that are wiped just after they're typed.**

- Input: press New, and type the plain lot at five keys a second, which takes 28 s. Within a second of the
  last key, press Ctrl+A and then `l`, as someone might who meant Shift+A. Then press Ctrl+Z.
- Right: the deed comes back, as it does if there's a pause of 1.3 s before the `l`.
- Seen: Undo gives an empty description, and Redo gives `l`. The deed is gone from the saved parcels too.
  All that was typed since the last pause of a second is lost.

**11. A course that plainly arrives at the point of beginning is taken not to.**

- Input: the plain lot, opening with `Commencing at a bound; thence East 500 feet` and one of these.
  - `to the beginning of the tract herein described`, or `to the beginning of this description`
  - `to a pin at the railroad crossing and the true point of beginning`
  - `to a pin on the bank of Sabine Pass for the true point of beginning`
- Right: one tie, and 9,600 sq ft, as with `Sabine Lake`, or without `crossing`. Nothing is passed here.
- Seen: the tie becomes course 1, the lot misses by 500.00 ft, and it's told to change the sound 80 to 580.
- The last course has the same trouble. With `North 107 feet` first, and `to the beginning of this
  description` last, the plain lot "is still open". It's offered a closing course of 13.00 feet, which
  hides the slip, though README.md says that none is offered once the words have reached the beginning.

**12. A neighbor's point of beginning, or a point opposite this one, ends the ties.**

- Input: the plain lot, with `North 120 feet to the true point of beginning of the tract conveyed to
  Smith` as its first course, or `North 120 feet to a point opposite the true point of beginning`. After
  `Commencing at a pin`, so does `North 120 feet to the beginning corner of the Smith tract`.
- Right: four courses and 9,600 sq ft. None of those is this parcel's point of beginning.
- Seen: the first course becomes a tie, and the lot misses by 120.00 ft. Real ties end early too:
  `Commencing at a bound; thence East 500 feet to the point of beginning of the Smith tract; thence North
  50 feet to the point of beginning;` before the plain lot's courses leaves a gap of 50.00 ft, and an offer
  to change 120 to 170, for 13,600 sq ft.

**13. An offset with "more or less" in it is drawn as a course.**

- Input: the plain lot, opening with `Beginning at a point N 10 E 100 feet, more or less, from the SW
  corner;`. So is `100 feet along the section line from the SW corner`.
- Right: four courses and 9,600 sq ft, as with `100 feet from the SW corner`. It only places the first corner.
- Seen: five courses, and a gap of 100.00 ft.

**14. Where a course says a thing twice, a correction changes it once, or isn't found.**

- Input: the plain lot, with `North two hundred ten feet (210')` as its first course. Apply course 1's
  correction. Do the same with `South 50 feet to a pin, and continuing South for a total distance of 120 feet`.
- Right: a course that agrees with itself, as `two hundred ten (210) feet` gives `120 feet`.
- Seen: the deed is left saying `North 120 feet (210')`, or `North 50 feet to a pin, and continuing South
  for a total distance of 120 feet`, under "The boundary closes".
- With an angle, the slip isn't found. `Beginning at a pin; thence N 10 W 50 feet to a pin, and continuing
  N 10 W for a total distance of 120 feet; thence S 80 E 90 feet; thence S 14°45'49" W 120.42 feet; thence
  N 80 W 80 feet to the point of beginning.` gets "No common slip explains the gap". East for west closes
  it with 10,200 sq ft, and is offered if the course is just `N 10 W 120 feet`.

**15. Seconds that are marked with two curly apostrophes are refused.**

- Input: bug 14's last lot, with `N 10°00’00’’ E 120 feet` as its first course. That's what a word
  processor makes of `''`.
- Right: 10,200 sq ft, as with `N 10°00'00'' E`. A single `’` is read as minutes.
- Seen: "A course is unfinished". Courses 1 and 2 are both told to "Write the whole bearing".

### More inputs for the first review's findings

- Bug 1: `along a curve concave southeasterly, with the river to the left, with a radius of 25 feet, a delta
  of 90°, chord bearing N 45 E` closes the corner lot with 9,509 sq ft.
- Bug 5: `that isn't tangent` and `not a tangent curve` are drawn tangent.
- Question 2: `Commence at` and `Beginning on` don't open a second parcel either. The plain lot, opening with
  `Commence at a pin`, and followed by `LESS AND EXCEPT: Commence at a pipe;` and a lot of 10 by 20 feet,
  closes with 200 sq ft.

### For the owner to decide

README.md allows each of these, but each could hurt a user.

7. **Should a total that covers two courses be the second one's length?** The plain lot with `North 50 feet
   to a pin; thence continuing North 70 feet, for a total distance of 120 feet` misses by 50.00 ft. Its one
   correction changes the sound `South 120` to 170, for 13,600 sq ft.
8. **Should an angle in words have to agree with its figure?** Decision 4 is only about lengths. Bug 14's
   last lot closes with `North ten degrees (40°) East 120 feet`, though `North ten (40) degrees East` is refused.
9. **Should other openings have ties?** After `Starting at a bound`, `From a bound` or `Beginning for
   reference at a bound`, a course `to the point of beginning` is drawn as a part of the boundary, even
   though more courses follow it. The plain lot then misses by the length of its tie.
10. **Should `to the first mentioned bound` finish a boundary?** The plain lot that ends so, with `North 107
    feet` first, "is still open", and is offered a closing course that hides the slip.
