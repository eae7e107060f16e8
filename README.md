# Boundary Description Writer

This is an editor for the written descriptions of land that surveyors put in deeds. Such a description
walks around a parcel in *courses*, each of which gives a direction and a distance, as in "thence North 42
degrees East, 120 feet". One slip in copying it leaves a *gap* between where the walk ends and where it
began.

The page draws the boundary as you type, and reports its gap and its area. If the gap is over the
*tolerance* that you've chosen, it points to the phrase that's most likely to be wrong.

## Running it

The page runs in the browser, with no server. It's written in Stet, whose pages are experimental, and it
has only been tried in Chromium.

    stet run --watch    # serves it at http://127.0.0.1:8080
    stet test           # runs the tests, most of the page's in Chromium
    stet prove          # proves the claims
    stet release        # writes the site to site/dist

## An example

Press **New**, and paste this into the description.

```
Beginning at an iron pin on Shore Road;
thence North 10 degrees East, 210 feet to a stone wall;
thence South 80 degrees East, 90 feet along the wall;
thence South 14°45'49" West, 120.42 feet;
thence North 80 degrees West, 80 feet to the point of beginning.
```

The page says "The boundary doesn't close", and shows a gap of 90.00 ft and no area. It offers one
correction, "Course 1: Two digits swapped", which changes 210 to 120. Press **Apply**, and it says "The
boundary closes", with an area of 10,200 sq ft.

## What's proved, and what's only tested

These are proved for every description, of the courses and figures that the page finds in it.

- A straight course keeps its degrees, minutes and seconds exactly, and is refused if they're impossible.
- A correction changes the words of one course, and brings the gap within the tolerance. That's checked
  on every search, by reading the corrected text again.
- No area is given if the boundary stays open, or if two of its straight sides cross anywhere but close to
  the start.
- A curve is never drawn if its stated arc or chord is off by more than the tolerance.
- When the gap is spread over the courses to balance them, they end exactly where they began.

The rest is mostly only tested, and these parts matter most.

- Finding the courses in the prose is tested, partly on generated deeds. A misread deed can still close,
  with a wrong area, so check the tinted words and the drawing against the deed. "Known limits" has the
  faults that have been found.
- That the search finds a slip is tested, and so is every crossing that involves a curve.
- What's shown, printed and downloaded is tested. That includes the figure for the gap, all rounding, and
  the change to feet, acres and hectares.

No proof rules out a crash. "The proofs in detail" says just where each one stops.

The sections below have all of the page's rules. The owner decided those that are marked †, and has
accepted the limits that the others name.

## Using it

Write or paste a description. Each course that the page has understood is tinted and numbered, and
has the same number on the drawing. If the boundary doesn't close, the courses whose correction
would close it are underlined, the likeliest correction is sketched in green, and **Apply** makes
it. A correction is a lead and not a finding, so check it against the field notes.

Parcels are saved in the browser as you type. There's also a table of latitudes and departures to
balance and download, and a layout for printing. **Examples** has five parcels to try. Undo goes back to
the last pause of a second in the typing. It needn't outlive a reload, a change of parcel or another
tab's save, and a browser that's killed can still lose its last minute.†

If the saved parcels can't be read, the page says so, opens the example, and offers the saved text as a
download, to rescue the words from.† That's the text as it was stored, with `\n` for a line break. Later
saves don't touch the copy, and if there are several, the file has them all. The notice can be hidden
for a visit, and comes back for as long as the browser keeps a copy.

| It reads | Such as |
|-|-|
| Bearings | `North 42 degrees East`, `N 42°15'30" E`, `N42-15-30E`, `S. 8½° W.`, `due West` |
| Distances | `120 feet`, `120.00'`, `36.576 m`, `6 chains 25 links`, and yards and rods |
| Numbers in words | `forty-two (42)`, `one hundred twenty and one half` |
| Lists | One course to a line, bearing first, with no "thence", and perhaps numbered |
| Curves | `thence along a curve to the right with a radius of 25 feet and a central angle of 90°` |
| Ties | `Beginning at … to the true point of beginning; thence …`, which lead from a landmark and aren't part of the boundary |

It skips whatever is in brackets, apart from a figure that repeats some words, and passing mentions such
as "an oak bears N 10 E, 12 feet". That's done by the rules under "How the prose is read", so see that
the right words are tinted. Azimuths aren't read. A number has at most four decimals, and `42.1530°` is
decimal degrees, and not 42°15'30".

Course numbers that would overlap on the drawing are left out until zooming makes room, but the
likeliest correction's is always kept. A course that's too short for its lettering, straight or
curved, gets that on zooming too. The legend has a strip of its own above the drawing.

## The gap and the area

- **The tolerance** is a distance, which is chosen for each parcel, and starts at 0.1 feet.
- **Units.** A foot is the international foot. Figures are in meters if most courses are, and else in feet.
- **Decimals.** A gap that's over the tolerance is shown with just enough more decimals to be over it, as in
  0.104 ft. A gap within the tolerance, and every other length, keeps two decimals in feet and three in
  meters.
- **The area** in the totals is measured with the last course drawn to the start, and nothing else is
  adjusted.
- **Crossing.** Sides that touch, or come within about a tenth of a millimeter, count as crossing.
- **At the first corner,** the last course may cut the first within ten times the tolerance of the start.†
  The gap still has to be within the tolerance, and once the last course is drawn to the start, the two may
  share only that. That's enough for any first corner of 6° or more. A sharper one, or a curve's cusp, can be
  within tolerance and still have no area, and so can one whose first course is so short that the last cuts
  the second.
- **A refused course** stops the drawing, since the next has nowhere to start.
- **The closing course** is only offered until the words are found to have reached the beginning, since it
  would hide a slip.

## Corrections

The slips that it tries are these, likeliest first. "Known limits" says how it fails with a course that
says a thing twice.

1. East for west, north for south, left for right, or two neighboring digits swapped.
2. A course written backward, a misplaced decimal point, or the wrong unit.
3. Degrees, minutes or seconds that have traded places, or an extra digit.
4. One wrong digit.
5. A missing digit.

In a number such as `21½`, only the digits before the fraction are tried. A correction never puts a
zero in front of a number that had none, except to make two digits in an angle, as in `05'`.

Each course gets only its best correction. One that would close the outline but make it cross itself is
offered last, and says so.

## Curves

A circular curve is read after `thence`, in ties too. It has a side, a radius, and one or more of a
central angle, an arc and a chord, in any order. It may have a chord bearing.

- **Size.** The central angle is the stated one, else the arc's, else the chord's, taken as at most
  180°. It's over 0° and under 360°. With the radius it fixes the curve, and a stated arc or chord has
  to be within the parcel's tolerance of that curve's. Its length is the arc that those two give, and
  not the stated one.
- **Direction.** A chord bearing sets it. Without one, the curve is tangent to the end of the course or
  tie before it. It's refused if there's none, or if it's called non-tangent or has a radial bearing in
  one of the wordings below.
- **Side.** It's `to the left` or `to the right`. Failing those, `concave easterly` picks the side that
  puts the center more nearly east of the arc's middle, and the curve is refused if they fit equally. A
  curve with a chord bearing is refused if a concavity picks the other side than its left or right. If the
  concavity fits both equally, or there's no chord bearing, the left or right stands.
- **Straight courses.** One that only mentions a curve is straight. So is one that ends at a curve, and
  what it says of the curve there belongs to the next course, if that's a curve. One that says it goes
  along a curve or a curvature, or is called a curve's chord, is read as that curve or refused.
- **Refusals.** A curve is refused, with the reason, if it lacks something, can't exist, has two values
  for one figure, or has a bearing or a distance that can't be placed. A tangent curve after a refused
  course isn't listed as refused too, unless it has a fault of its own.
- **Area and crossing.** The area is that of the chords, with each curve's segment added or taken away.
  Crossing goes by the arcs, and so does the length of the courses. Two courses can enclose an area if
  one is a curve.
- **Corrections.** The slips are tried on a curve's figures, also when they disagree. A correction
  changes one course's words, though tangent curves after it may swing with it. East for west and north
  for south are tried on `concave southeasterly` too. A side that's given twice is changed in both
  places by one correction.
- **What's shown.** A curve is one course, drawn as an arc with its radius and length. In the table and
  its download, its bearing and distance are its chord's, and there are columns for side, radius, arc
  and central angle only when there's a curve. An angle that's worked out is shown to the nearest
  second, but an exact half second is kept.

| Figure | Known wordings |
|-|-|
| Side | `to the left`, `curving right`, `a right-hand curve`, `concave easterly`, `concave to the SE` |
| Radius | `a radius of`, `whose radius is`, `the radius of said curve being`, `a 25-foot radius`, `R=`, `Rad.` |
| Central angle | `a central angle of`, `delta`, `Δ=`, `D=`, `included angle`, `through an angle of`, `an arc of 90°` |
| Arc | `an arc length of`, `an arc distance of`, `L=`, `A=`, or one distance with no label |
| Chord | `a chord of`, `chord length`, `C=`, `CH=`, `LC=`, or the distance just after the chord's bearing |
| Chord bearing | `a chord which bears`, `chord bearing`, `a chord of West 100 feet`, `CB=`, or the bearing just after the chord's length |
| Not tangent | `non-tangent`, `not tangent`, or the bearing of a `radial`, a `radius point` or the `center`, but not the `center of curvature` |
| Skipped | `a tangent of`, `T=`, `northeasterly`, widths, offsets, points passed and witness trees |
| Along a curve | `along`, `around`, `following`, `parallel to`, `concentric with and 25 feet from`, `next to`, `being the chord of` |
| Only a mention | `tangent to`, `radial to`, `leaving`, `from`, `off`, `beyond` or `a radial line of` a curve, or `to` one |

These wordings have limits.

- **No "thence".** A curve in a list is refused, and so is a bearing that's called a chord's. But a
  curve with no bearing is passed over if it follows a corner, as in `to a pin; along a curve`, unless
  a comma or `and` joins it or it gives a second distance. A period parts it as the semicolon does, and so
  does a line break before `along`. A list can go on from a curve after a semicolon, so an unlabeled
  bearing there is the next course.
- **After a corner,** words are about the course again if they have no subject, as in `to a pin, following
  a curve`, or if that's `said course` or `this line`. They're about the corner if they have another, as in
  `said pin lying along a curve` and `to a wall that follows a curve`. So is `to a pin, on a curve`, and so
  is `to a point along the curve of Shore Road`, with no comma, unless that curve is given a side or a
  radius. Once the corner has named a curve or `a line`, it's that which is `parallel` or `concentric`.
- **What can't be placed** is a bearing or an angle with no label, a second distance with none, a
  figure with no unit, a tangent's bearing, or one under another label, such as `E=` or `a middle
  ordinate of`. `East 39.27 feet along a curve` has a bearing, and `east along a curve` hasn't. Any other
  wording leaves a single distance with no label, which is taken for the arc.
- **After a chord's bearing,** a distance with no label is the chord, unless the chord has been given
  another length. After the center's bearing it's the radius. In `90°, 30'` the `30'` is feet.
- **A place's left or right** isn't the curve's side, and no correction changes it. It's a place's if a
  noun follows, as in `to the left margin` or `to the left descending bank`, and any word that the page
  doesn't know is taken for a noun, so put a comma after a side. It's also a place's if it follows the
  corner's `to` with no comma, `and` or curve between, as in `to a pin where the road turns to the left`.
  Any other, such as `with the river to the left`, is taken for the side, and only a concavity can show
  that.
- **Brackets are skipped** here too, so a curve that's only called non-tangent in them is drawn tangent.
- **At a corner,** every labeled figure of the curve that a course ends at goes to the next course, and
  not just its side and radius. It goes there whether that says `said curve` or `a curve`, so a
  different value is refused. Those words aren't tinted unless a correction changes them. A curve hands
  figures on as well, once it describes the next, as in `to a reverse curve having`. A radial bearing at
  a curve's end counts for both curves, unless it's in such a description.
- **Nothing else is handed on,** neither from the words about the first corner, nor by `continuing along
  said curve`, so give the side and the radius again.
- **A straight course's bearing** is the first that it gives, so `to a pin on a curve, N 45 E 35 feet`
  is straight. `Along the chord of said curve` is taken for a curve.

An arc touches whatever comes within a tenth of a millimeter of it. At a corner that it shares with
the next course or the one before, it only crosses that if the two part by more than a tenth of a
millimeter before they meet again, so a cusp is a corner. A last course that's a curve keeps its
central angle when it's drawn to the start.

## Balancing

**Balance by the compass rule,** above the table, spreads the gap over the courses. It's off when the
page opens, isn't saved, and stays as it's set through edits and changes of parcel. It changes only the
table, its note and its download, and never the description or the gap that's reported for it.

- **Shares.** Each course gives up a share of the gap, north and east, which is its length over the
  length of all the courses. A curve's length is its arc, and ties take none. The balanced courses end
  exactly at the point of beginning.
- **What's shown.** Latitude, Departure, Northing and Easting are balanced, and in the download their
  headings begin with "Balanced". Like every run, they're kept to a micrometer until they're shown. The
  other columns stay as they are. The note under the table says that the figures are balanced, on paper
  too.
- **Area.** The note gives the area that the balanced corners enclose, with each curve's segment added
  or taken away at the size that it has unbalanced. There's none if the totals give none, so an open or
  crossed outline gets none, though its table is still balanced.† Balanced courses always close, so an
  area would turn a 45-foot slip into a believable figure. There's also none if the balanced outline
  crosses itself. For that test, an arc keeps its central angle, so balancing can turn a cusp into a
  crossing. When there's no area, the note says why.
- **Any known gap is spread,** even one that's over the tolerance, or that of a description that isn't
  finished. While the gap is unknown, nothing is balanced, the note says so, and a download has its
  plain headings.

## How the prose is read

Prose can't always be settled. These rules cover the usual wording, and each says where it stops.
Unknown words stay prose, so a few courses are misread.†

**Which direction is the course's.** It's the first bearing, or else the first compass word that's
used as one. A sighting isn't (`an oak bears N 10 E`), nor is one that places the corner (`to a pin
N 10 E 12 feet from an oak`), nor a name (`Smith, E. Jones`, `northerly along Main Street East`). But
`along land of John West 120 feet` is due west, and a bearing that comes over 200 words after the
course's own is a course itself.

A course is refused if it names a direction before its `to`, and would take its bearing from a `which
bears` or `that bears` after it, as in `North to a wall which bears N 80 E, 120 feet`. `The north
line` and `west of the wall` name no direction, and `parallel to` isn't the course's `to`. Other
wordings, such as `North to a wall bearing N 80 E, 120 feet`, still take the wall's bearing. In the
middle of a list, a line that has no length before its `which bears` isn't tinted, and is passed over.

**Which bearings are witness trees.** After a sighting or the word `witnessed` in the same course, or
in the words about the first corner, a thing and its bearing that directly follow `by`, `and` or a
comma are a sighting too, as in `and a pine N 5 W 20 feet`. So is `and by the wall North 70 feet`,
unless `then`, `running` or `continuing` comes first to say that the boundary moves on. A thing begins
with `a`, `an`, `another`, `the`, `said`, an owner, a count or a size in inches, or ends in a common
marker such as `oak` or `pipe`. Just after `witnessed by` it needs none of these. `A line` isn't a
thing, and nor is anything with `to` or `along` in it. A bearing that starts a line is the next course
once a list has begun, or if there's no `thence` at all, and otherwise is taken to have wrapped. A
tree that's worded in any other way, or a second bearing with no thing before it, is still taken for a
course.

**Which distance is the length.** The tint, the table and any correction go by this one.

1. One that's called the total: `a total distance of 120 feet`, `in all 120 feet`, `120 feet in all`.
2. Otherwise these are left out, and if one distance is left, it's the length.
   - Widths: `50 feet wide`, `50 feet in width`, `a width of 50 feet`, `50 foot right of way`.
   - Offsets: `25 feet from`, `25 feet distant from`, `25 feet west of`, `25 feet westerly of`.
   - Points passed: `passing at a distance of 50 feet`, `passing a pin at a distance of 50 feet`.
   - Mentions: a distance just after `at`, `a`, `an` or `the`, one in inches, a radius, and one that
     belongs to another bearing, as in `an oak bears N 10 E, 12 feet`.
3. If several are left, or several are called the total, the course is refused. Put those that
   aren't its length in brackets.

Inches alone aren't a length, so `120 inches` is refused as having no distance, and gets no correction.†
Only these wordings are known. Any other, such as `a wall 4 feet high`, counts as a possible length, so
it gets the course refused, or is taken for the length if the course gives no other. A length that's
worded like an offset or a mention is left out too, so `North 120 feet from the pin` has no distance,
and nor has `North 3 chains, 25 links from the wall`, where the two make one offset. A total is taken to
be its own course's, even if the writer meant several courses together. If `in all` stands between two
distances, it goes with the one that no comma parts it from. Where that doesn't decide, it goes with the
later if that's the longer, and otherwise the course is refused.

**Which courses are ties.** When a course arrives at the `true point of beginning` and more courses
follow, the courses up to that first arrival are ties, whichever word opens the description. After
`Commencing`, a plain `point of beginning` does too. A course that only passes that point, or ends `25
feet south of` it, hasn't arrived. Other names, such as `the real point of beginning`, count as plain.
So do `starting point` and `point of commencement`, even after `true`, except that the latter never ends
ties.† `The starting point of a curve` and `the beginning of a curve` are other places, and `the start`,
`the place of commencement` and `the first mentioned bound` aren't known. "Known limits" has the
wordings in which an arrival is missed, or another place is taken for one.

**Where a second parcel starts.** A second parcel, or an exception with courses of its own, is refused,
and needs its own description.† Once three or more courses have arrived at a point of beginning, or two
if one is a curve, a later `Beginning at` or `Commencing at` with a course after it starts a second
parcel. Those words are marked, nothing after them is read, and there's no gap, area or correction. Ties
count toward the three, so a deed that says `Beginning at that point` after three ties is refused until
that's taken out. A bearing with no `thence` and no distance isn't a course here. The rule misses a
parcel that opens in other words, such as `Starting at`, or that follows one whose words never arrive.
The first can then still be taken for ties. An exception with no courses of its own, such as `LESS the
North 20 feet thereof.`, is skipped, and the area still includes it.†

**Where the courses start.** The first may follow `thence` or `and running`. With neither, it has to
have a direction that can be read. But a line that ends in a distance and stands directly above a list's
first course, such as `Nroth 30 feet`, is refused, unless its sentence opens the description with
`Beginning`, `Commencing` or `Starting`. A title or ties may come before that word. A numbered line is a
sentence of its own. A witness tree's distance only counts if the line has another that could be a
length. A misspelled line is still taken for prose if it ends in `to a pin`, has a blank line below it,
or follows `Beginning at a pin` with no period between them.

A list's lines may be numbered `1)` or `1.`, but a number with a period in the middle of a line, as in
`; 2. East 80 feet`, still gets its course refused.

**Which bearings place the first corner.** After `Beginning`, `Commencing`, `Starting` or a line's
opening `From`, and before any `thence` or `and running`, the bearings and distances that lead up to a
`from` are an offset, as in `a point North 100 feet and East 50 feet, more or less, from the SW corner`.
An `of` just after the last distance does as well. They're no courses, and aren't tinted. But they're
read as courses if:

- A `to`, a semicolon, a sighting or a distance with no bearing comes before the `from`, as in `North 120
  feet to a pin 5 feet from an oak`, or a later bearing starts a line with no comma or `and` before it.
- The first length comes after the `from`, or that's the `from` of `from which` or `leading from`.
- The last one goes along something, as in `100 feet along the wall from`, and one of these holds too.
  - It goes `from said pin`, `from the point of beginning`, or `from` something `to a` corner.
  - The first follows a semicolon, a colon or a line's number, or starts a line where there's no `thence`.
  - The first follows a comma or a verb, and what it's from isn't called a `corner` or an `intersection`.

Any other full bearing that places the first corner is taken for a course, unless it's worded as a sighting.

**Where the courses end.** Once a description that uses `thence` has come back to its point of
beginning and that sentence has ended, only another `thence` starts a course, so a remark such as
the basis of bearings is skipped. A sentence ends at a period or a blank line, and not at a semicolon
or a single line break. After a word of up to three letters, which may be an abbreviation, the next
has to have a capital too. A remark inside the last course's own sentence is part of that course.
In a list with no `thence`, a bearing after the point of beginning still starts a course. If ties end
their sentence and no `thence` follows, it takes three courses after them to count as the boundary.

**Which numbers are unclear.** A distance is refused, and not read from its tail, if letters are run
together with its figures (`1O5 feet`, `l20 feet`), if a space splits it (`1 200 feet`), or if its
words don't make one number (`one hundred twnety five feet`). `a hundred and twenty feet` and
`N42E120ft` are sound. A misspelling is noticed if it comes after the hundreds or thousands, or is
within one letter of `twenty` to `ninety`, `hundred` or `thousand`. A worse one at the start, as in
`tweeeny five feet`, is taken for prose.

A length in words is refused if round or square brackets before its unit, or just after it, hold only a
figure, bare or in the same unit, that doesn't agree, as in `one hundred twenty (210') feet` or `one
hundred twenty feet [210]`.† After a length in two units, the figure may be its last part, or the whole
to a hundredth. Other brackets are skipped, as in `one hundred twenty feet (121.5' by deed)`, `120 feet
(121.5')`, a figure in another unit, and the `(2)` that numbers a list's next line. An angle in words is
only checked against a bare figure in round brackets just after it, so `ten (40) degrees` is refused and
`ten degrees (40°)` is 10°.

A distance is also refused if a piece of it would be left over, as in `1 mile 200 feet`, `120 ft. 6
in.`, `ten rods and a half`, `120 or 130 feet` and `1, 200 feet`, or if its last part could be the size
of something, as in `120 feet, 18 inch oak`. After other words a number may belong to a name, so `along
the wall, 1, 200 feet` is 200 feet, as `along Lot 1, 200 feet` is.

A piece after the unit may follow it directly, or after a comma, `and`, `&`, `plus`, `+` or `less`, in a
curve's figures too. A smaller unit is added, as in `120 feet & 6 inches`, but never taken away. A
fraction gets the course refused, as in `7 rods and two thirds`, `120 feet, five tenths` and `120 feet
½`, so write it before the unit. It's left alone if it's the size of something, as in `, a half inch
pipe`, or follows just a comma and names something, as in `, a quarter corner`. A piece is still missed
if its name is misspelled, if it's a whole number with no unit, as in `120 feet and 6`, or if other words
part it from the unit.

**Which angles are unclear.** A number with no mark is the next part of the angle, as in `N 42°30 E`,
unless it could finish the number before it. So `N 42°.5 E`, `N 42° 1/2 E` and `North five and twenty
East` are refused. So is any part with a minus sign, and an angle that can't be made out, as in `North
fourty East` or `N ½ E`, or whose last digit could belong to the number before it, as in `N 4 2 E` or
`N 42. 5 E`. A dash, as in `N–5–E`, isn't a minus sign. `North a little East`, `North-northeast` and
`10 degrees east of north` are refused too. But an angle that other phrases part from its compass word
is missed, so `North along the wall 42 degrees` is due north.

## Known limits

These are faults that the owner has chosen to leave for now.

- **The beginning of a curve can be taken for the point of beginning.** That happens with `the beginning
  point of a curve`, `the point of beginning of a curve`, `a pin, beginning a curve` and `a point of
  curvature and beginning of a curve`, so after `Commencing` the ties end there.
- **Someone else's point of beginning can end the ties.** So do `the true point of beginning of the tract
  conveyed to Smith` and `a point opposite the true point of beginning`, and after `Commencing`, `the
  beginning corner of the Smith tract` and `the point of beginning of the Smith tract`.
- **An arrival at the point of beginning can be missed,** as in `to the beginning of this description`, `to
  the beginning of the tract herein described`, `to a pin at the railroad crossing and the true point of
  beginning` and `to a pin on the bank of Sabine Pass for the true point of beginning`. A tie is then drawn
  as a course, or a finished boundary is called still open and offered a closing course that hides its slip.
- **A curve that isn't tangent can be drawn tangent.** The page doesn't know `whose center of curvature
  bears S 80 E`, `that isn't tangent`, `not a tangent curve`, or `non-tangent` with a word processor's
  non-breaking hyphen.
- **A correction changes only one of two places that say the same thing,** so `two hundred ten feet (210')`
  becomes `120 feet (210')`, and `South 50 feet to a pin, and continuing South for a total distance of 120
  feet` keeps its second `South`. If the course repeats an angle, as in `N 10 W 50 feet to a pin, and
  continuing N 10 W for a total distance of 120 feet`, a slip in that isn't found.
- **A whole number `and 00/100` is refused as unclear,** as in `one hundred twenty and 00/100 (120.00)
  feet`, though `and 01/100` is read.
- **Seconds that are marked with two curly apostrophes are refused,** as in `N 10°00’00’’ E`. A word
  processor makes those of `''`, which is read.
- **Undo can't bring back words that are wiped within a second of typing them,** as by Ctrl+A and then a
  letter. All that was typed since the last pause of a second is lost, from the saved parcel too.

## The proofs in detail

**Degrees, minutes and seconds are kept exactly, and impossible bearings are refused.**

- Proved: a straight course's bearing has the two compass words that it's written with, and its angle is
  exactly the degrees, minutes and seconds between them. It's refused if one of those is negative, if it
  has 60 or more minutes or seconds, or if it's over 90°. Any other angle with whole degrees and minutes
  can be kept, and comes back unchanged.
- Proved: a plain number such as `42` or `30.25` is read exactly, with up to nine digits before the
  point and four after it. A written bearing's angle is put into text that reads back as the same angle.
- Proved: degrees, minutes and seconds make a central angle only if it's over 0° and under 360°, with
  minutes and seconds under 60. It's then exactly their sum.
- Only tested: that a curve's chord bearing and central angle are the ones written, and a central angle's
  text. So are numbers with commas, fractions or words, and that each style of bearing is accepted.

**A suggested correction changes one course, and brings the gap within tolerance.** Every
suggestion is checked on every search, by reading the whole corrected text again.

- Proved: with the correction made, exactly one course reads differently, and only tangent curves after
  it can swing with it. The ties are unchanged, everything can be read, every curve's figures agree, and
  the end is within the tolerance of the start.
- Proved: it replaces only words of that course. For a curve, those start at any figure that's given for
  it at the corner before. Applying it gives the outline that was promised, and the same area or crossing.
- Proved: no course is offered twice, and the list is in order of rank. A search gives out all that it
  found, but only for the very words and tolerance that it searched.
- Only tested: that the search finds the slips above, and how each is ranked. The proofs would let it find
  nothing. So is that the page asks about the open parcel, and applies the correction that it shows.

**No area is given for an outline that crosses itself or stays open.**

- Proved: there's no area unless there are at least three courses, or two with a curve, they and the
  ties can all be read, and the end is within the tolerance of the start. That end is exactly the sum of
  the courses' runs north and east.
- Proved: there's none if any two straight sides share a point, apart from the corner where one ends and
  the next begins. The first and the last may also meet within ten times the tolerance of the start.
  Once the last is drawn to the start, as it is for the area, they may share only the start.
- Proved: once a second parcel has been found, there's no gap, area or correction.
- Proved: the area is the one that the method of double meridian distances gives for the chords, with
  each curve's segment added or taken away by its side. The sum is exact until it's changed to square meters.
- Only tested: every crossing that involves an arc, partly against a model that walks each arc in short
  straight steps. So are the size of a curve's segment, that a sound outline isn't taken for a crossed one,
  and that the two courses named really do meet.

**A curve whose figures disagree is never drawn, and its parcel gets no gap or area.**

- Proved: each curve in the outline has the left or right, radius, central angle and chord bearing that
  were found for it. Any arc or chord that was found is within the tolerance of the one worked out.
  If it has a chord bearing, no concavity that was found points to the side of the chord that's away from
  its center. There's no gap or area unless that holds for every curve, in the ties too.
- Proved: a curve with no chord bearing is refused if it was found to be non-tangent. Otherwise it starts
  in the direction that it's given. Taking that direction from the course before is only tested.
- Only tested: the formulas for an arc and a chord, the side that `concave` picks, and that a sound curve
  is accepted. So are refusing two values for one figure, and that a tie is only drawn if it can be read.
  So are telling a curve's side from a place's left or right, and a course along a curve from one that
  ends at it.

**The balanced courses end exactly at the point of beginning.**

- Proved: they start there, each starts where the one before it ends, and the last ends there exactly.
  What each gives up, north and east, is the gap times its length over the length of them all, to within
  a micrometer. They're balanced whenever the gap is known, and only then.
- Proved: there's a balanced area if the totals have an area and no crossing is found in the balanced
  outline, and only then. There's none if two straight balanced sides share a point, apart from their
  corner. It's worked out as above, from the balanced chords and each curve's unbalanced segment.
- Only tested: that the length used is the course's own, or a curve's arc, and that the gap is known
  whenever everything can be read.

**Balancing never changes the description, or its gap.** The function that balances can only read them.
That the checkbox changes nothing above the table, and nothing that's saved, is only tested.

**A course's run north and east is right to a micrometer.**

- Proved: each run goes the way that the bearing names, and no farther than the course is long. East for
  west, or north for south, mirrors it exactly. It's the length times the cosine or sine of the angle, to
  0.501 micrometers, so long as Stet's cosine and sine are from 0 to 1.
- Only tested: Stet's cosine and sine, against a series that's summed in whole numbers.

**A course that's left with two possible lengths is refused.**

- Proved: a straight course or tie takes its bearing from its own words. Its length is the one distance
  there that was found to be the total, or with no total, the one that's left. With none or with several
  it's refused, and with several, none is handed to the search for slips.
- Proved: one with a sound bearing and one sound length is only refused if it mentions a curve or a chord,
  promises a total that can't be read, or was found to have the bearing of what it ends at, or to come just
  after words that lead along a curve.
- Only tested: how long each distance is, and telling a length from a width, an offset, a point passed or a
  witness tree. So are noticing a piece after its unit or a figure that contradicts its words, and leaving
  out the offset to the first corner.

**The closing course** is checked each time by reading the longer text. It's proved that one that's
offered adds one course, leaves the others as they were, and ends within the tolerance. It may still
cross them. That one is offered at all, and that it keeps the words before it, are only tested.

**Course numbers.** It's proved that no two of the numbers chosen for the drawing are judged to overlap,
and that the one asked for is kept. That judgment is only tested. So is that the others are kept where
there's room, and that the one asked for is the likeliest correction's.

**Saved parcels.** It's proved that adding, changing or deleting a parcel leaves the others as they
were. Saving them in the browser, rescuing those that can't be read, and undo are only tested.

## The code

| In site/src | |
|-|-|
| survey/ | Bearings, courses, curves, geometry and the compass rule |
| prose/ | Reading a description, and finding its corrections, as the next table shows |
| survey/proofs/, prose/proofs/ | Lemmas |
| answer, review, marking, sheet, traverse, closing, advice, figures | What the page shows, as plain functions |
| shelf, history, tolerance, examples | What's saved and undone |
| desk, search, attention, screen | The page's state |
| app, views/ | The markup and its styles |
| helpers.tests | The lots and the helpers that the tests share |

`description.read` takes the steps in the first five rows below, in that order. The rows after those
answer the questions that come up on the way. The tests are filed under the same names, and deeds.tests
tries whole generated deeds.

| In site/src/prose | |
|-|-|
| tokens, rewriting | Cutting the text into words, and rewriting those so that there are fewer wordings |
| passages | Cutting the words at each "thence", and telling a curve from a straight call |
| straight, curves | Drafting each call, which is a course as it's written |
| boundary | Setting apart the ties, the remarks and a second parcel |
| drafts, calls, description | Laying each curve after the call before it, and what's claimed of the result |
| numerals, number_words, restated, garbled | Numbers, their repeats in brackets, and those that can't be made out |
| compass_words, direction, leads, witnesses, first_corner | Directions, and which of them begin courses |
| distance, lengths, remnants | Distances, and which of them is the length |
| curve_words, along_curve | Which curve a word is about, and whether a course goes along one |
| statements, labels, sides | A curve's figures, and its left or right |
| openings, lists, corners, beginning | Where a description, an item or a corner starts, and where a course arrives |
| grammar, phrase | The words and types that the readers share |
| slips, corrections | The search for a correction |

The page uses Stet's look, icons, panes, zoomable, data table, undo, menus and dialog. Three parts
that might have fitted were left. `CodeField` doesn't wrap lines, which prose needs, so the editor
is a textarea over a marked copy of its text. `widgets/shortcuts` ignores Ctrl+Z in a text field,
which is the one place where this page needs it. A toast goes away when its button is pressed, and the
notice of unreadable parcels has to stay.
