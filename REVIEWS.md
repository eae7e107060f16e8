# Reviews

## 2027-01-09, at 7b88199

Seven bugs, all in reading the prose. The first two give a wrong area under "The boundary closes".
None was found in balancing, the geometry, the search for slips, or saving.

### What was tried

Everything was run on the released page, in Chromium.

- 600 generated parcels, most with curves, against a separate model. The areas, crossings, balanced rows
  and balanced areas all agreed. So did the ticket's balanced areas for cases 1, 3, 4 and 5.
- 367 planted slips. Each got a correction on its own course, and Apply gave the area that was promised.
- 13,000 garbled or half-typed deeds, with no panic. 3,000 courses with a slip took 1.5 s.
- About 250 deeds worded by hand, with curves, cusps, ties, remarks, second parcels and odd characters.
- Undo, New twice, two tabs typing in turn, a reload, saved data cut short, full storage, the download,
  a phone's width, and printing up to 300 courses to PDF.

The tolerance below is 0.1 ft, unless another is given.

- **The corner lot** is `Beginning at a pin; thence North 100 feet; thence CURVE; thence East 55 feet;
  thence South 125 feet; thence West 80 feet to the point of beginning.` With a quarter turn to the
  right, of radius 25 feet, it has 9,866 sq ft.
- **The plain lot** is `Beginning at a pin; thence North 120 feet; thence East 80 feet; thence South 120
  feet; thence West 80 feet to the point of beginning.` It has 9,600 sq ft.

### Bugs, worst first

**1. A place called "the left …" turns a concave curve the wrong way.**

- Input: the corner lot, with `along a curve concave southeasterly having a radius of 25 feet, a central
  angle of 90° and a chord bearing N 45 E to the left right-of-way line of Route 1`.
- Right: 9,866 sq ft. The curve is concave southeasterly, so it turns right, and "left" only names where
  it ends. With `to the left bank of Mill Creek`, the page does give that.
- Seen: "The boundary closes", with 9,509 sq ft, balanced or not, and the table's side is left. The same
  goes for `to the left descending bank of Mill Creek`, `to the left margin of Elm Street` and `to a point
  where the road turns to the left`. With no chord bearing, the lot misses by 50.00 ft, and the first
  correction rewrites Elm Street's left margin as its right.

**2. A curve that's named after a "to" is drawn as a straight line.**

- Input: the corner lot, with any of these.
  - `N 45 E 35.36 feet to a pin, along a tangent curve to the right with a radius of 25 feet`
  - `N 45 E 35.36 feet to a pin, along a 25 foot radius curve to the right`
  - `N 45 E 35.36 feet to a pin, following a curve to the right with a radius of 25 feet`
  - `N 45 E 35.36 feet to a pin, said course being the chord of a curve to the right having a radius of 25
    feet and an arc length of 39.27 feet`
  - `next to the road on a curve to the right, R=25', L=39.27', CB=N 45 E 35.36'`
- Right: 9,866 sq ft, or a refusal. Each runs along its curve, and README.md only passes over one that no
  comma joins to the corner. The first is refused without `tangent`, and the last has 9,866 sq ft with
  `beside` for `next to`.
- Seen: "The boundary closes", with 9,688 sq ft, which leaves out the curve's segment.

**3. A length in words isn't checked against a figure that has a foot mark, before its unit.**

- Input: the plain lot, with `North one hundred twenty (210.00') feet` as its first course. `(210')`,
  `(210 ft.)` and `[210]` do the same.
- Right: refused, by the owner's decision 4, as it is with `(210)`.
- Seen: "The boundary closes", with 9,600 sq ft, and no word that the deed gives two lengths.

**4. The beginning of a curve is taken for the parcel's point of beginning.**

- Input: `Commencing at a pin; thence North 100 feet to the beginning point of a curve; thence along a curve
  to the right with a radius of 25 feet and a central angle of 90°; thence East 55 feet; thence South 125
  feet; thence West 80 feet to the point of beginning.`
- Right: 9,866 sq ft, as with `the beginning of a curve`. README.md calls a curve's start "some other place".
- Seen: the first course becomes a tie, and the lot misses by 100.00 ft. It's told to change 125 to 25, for
  1,866 sq ft. Real ties end early too, at those words and at `the point of beginning of a curve`, `a pin,
  beginning a curve` and `a point of curvature and beginning of a curve`.

**5. A curve that isn't tangent is drawn tangent.**

- Input: `Beginning at a pin; thence North 100 feet; thence along a curve to the right whose center of
  curvature bears S 80 E, having a radius of 25 feet and a central angle of 90°; thence East 51.04 feet;
  thence South 120.28 feet; thence West 80 feet to the point of beginning.`
- Right: refused for want of a chord bearing, as README.md says, and as it is with `whose center bears`.
  The deed is sound: with its chord bearing of N 55 E, it closes with 9,507 sq ft.
- Seen: the chord is drawn N 45° E, and the lot "doesn't close", by 6.16 ft. The same happens to `a
  non-tangent curve` if its hyphen is a word processor's non-breaking one, U+2011.

**6. Half of the offset that places the first corner is drawn as a course.**

- Input: the plain lot, opening with `Beginning at a point North 100 feet and East 50 feet from the SW
  corner of Section 12;`.
- Right: four courses and 9,600 sq ft, as with `a point which is North …`. README.md says that a bearing
  which places the first corner isn't a course if it's worded as an offset.
- Seen: five courses and a gap of 100.00 ft. Changing the sound 120 to 20 is offered as "Most likely".

**7. A whole number of feet "and 00/100" is refused.**

- Input: the plain lot, with `North one hundred twenty and 00/100 (120.00) feet` as its first course.
- Right: 9,600 sq ft. The words and the figure agree, and `and 01/100 (120.01)` is read.
- Seen: "A number is unclear", with advice to make the words agree with their figures.

### For the owner to decide

README.md names each of these limits, but each could hurt a user.

1. **Should the download of an open outline be balanced?** The plain lot with `North 210 feet` misses by
   90 ft. Balanced, its first corner moves 38.57 ft and its last is at 0.00, 0.00. The page says that the
   outline is open, but the download doesn't, and someone may stake corners from it.
2. **Should more words open a second parcel?** The plain lot, opening with `Commencing at`, and followed by
   `LESS: Begin at a pipe;` and a lot of 10 by 20 feet, closes with 200 sq ft, which is the exception's.
   So does `EXCEPT: Beginning 10 feet north of a pipe;`. And `LESS the North 20 feet thereof.` is skipped,
   leaving all 9,600 sq ft, though decision 2 says that an exception is refused.
3. **Should a side that contradicts the concavity be refused?** The corner lot with `a curve to the left,
   concave southeasterly` and a chord bearing closes with 9,509 sq ft. No gap can show that slip.
4. **Should a curve's figures in brackets be checked?** The corner lot with a radius of 25 feet, 90° and
   `(chord N 45 E 53.36 feet)` closes, though the chord should be 35.36.
5. **Should "along the arc" count as a label?** In the corner lot, `a chord bearing of N 45 E, 39.27 feet
   along the arc of said curve` makes 39.27 the chord. The lot is told to change it to 35.27, or at a
   tolerance of 5 ft closes with 10,336 sq ft. `35.36 feet on the chord` is taken for the arc in the same way.
6. **Should a curve with no "thence" always be refused?** The plain lot still closes with 9,600 sq ft with
   `to a pin; along a curve to the right with a radius of 25 feet and a delta of 90°` after its first course.
