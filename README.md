# Boundary Description Writer

An editor for written land descriptions. It draws the boundary as each course is typed, reports
the area and how far the end misses the start, and points to the phrase most likely to be wrong.
It runs in the browser, with no server. It's written in Stet, whose pages are experimental, and it
has only been tried in Chromium.

    stet run --watch    # serves it at http://127.0.0.1:8080
    stet test           # runs the tests, most of the page's in Chromium
    stet prove          # proves the claims
    stet release        # writes the site to site/dist

## Using it

Write or paste a description. Each course that the page has understood is tinted and numbered, and
has the same number on the drawing. If the boundary doesn't close, the courses whose correction
would close it are underlined, the likeliest correction is sketched in green, and **Apply** makes
it. A correction is a lead and not a finding, so check it against the field notes.

Parcels are saved in the browser as you type. There's also undo, a table of latitudes and
departures to download, and a layout for printing. **Examples** has four parcels to try.

| It reads | Such as |
|-|-|
| Bearings | `North 42 degrees East`, `N 42°15'30" E`, `N42-15-30E`, `S. 8½° W.`, `due West` |
| Distances | `120 feet`, `120.00'`, `36.576 m`, `6 chains 25 links`, and yards and rods |
| Numbers in words | `forty-two (42)`, `one hundred twenty and one half` |
| Lists | One course to a line, with no "thence" |
| Ties | `Beginning at … to the true point of beginning; thence …`, which isn't part of the boundary |

It skips whatever is in brackets, and passing mentions such as "an oak bears N 10 E, 12 feet".
That's done by the rules under "How the prose is read", so see that the right words are tinted.
Curves are refused, and azimuths aren't read.

The slips that it tries, likeliest first, are:

1. East for west, north for south, or two neighboring digits swapped.
2. A course written backward, a misplaced decimal point, or the wrong unit.
3. Degrees, minutes or seconds that have traded places, or an extra digit.
4. One wrong digit.
5. A missing digit.

## How the prose is read

Prose can't always be settled. These rules cover the usual wording, and each says where it stops.

**Which distance is the length.** The tint, the table and any correction go by this one.

1. One that's called the total: `a total distance of 120 feet`, `in all 120 feet`, `120 feet in all`.
2. Otherwise these are left out, and if one distance is left, it's the length.
   - Widths: `50 feet wide`, `50 feet in width`, `a width of 50 feet`, `50 foot right of way`.
   - Offsets: `25 feet from`, `25 feet distant from`, `25 feet west of`, `25 feet westerly of`.
   - Points passed: `passing at a distance of 50 feet`, `passing a pin at a distance of 50 feet`.
   - Mentions: a distance just after `at`, `a`, `an` or `the`, one in inches, a radius, and one that
     belongs to another bearing, as in `an oak bears N 10 E, 12 feet`.
3. If several are left, or several are called the total, the course is refused. Put those that
   aren't its length in brackets.

Only these wordings are known. Any other, such as `a wall 4 feet high`, counts as a possible length,
so it gets the course refused, or is taken for the length if the course gives no other. A length
that's worded like an offset or a mention is left out too, so `North 120 feet from the pin` has no
distance, and nor has `North 3 chains, 25 links from the wall`, where the two make one offset. A
total is taken to be its own course's, even if the writer meant several courses together. If `in all`
stands between two distances, it goes with the one that no comma parts it from. Where that doesn't
decide, it goes with the later if that's the longer, and otherwise the course is refused.

**Which courses are ties.** When a course arrives at the `true point of beginning` and more courses
follow, the courses up to that first arrival are ties, whichever word opens the description. After
`Commencing`, a plain `point of beginning` does too. A course that only passes that point, or ends
`25 feet south of` it, hasn't arrived. Other names, such as `the real point of beginning`, count as
plain. The page reads one parcel, so put a second in a description of its own.

**Where the courses end.** Once a description that uses `thence` has come back to its point of
beginning and that sentence has ended, only another `thence` starts a course, so a remark such as
the basis of bearings is skipped. A sentence ends at a period or a blank line, and not at a semicolon
or a single line break. After a word of up to three letters, which may be an abbreviation, the next
has to have a capital too. A remark inside the last course's own sentence is part of that course.
In a list with no `thence`, a bearing after the point of beginning still starts a course. If ties end
their sentence and no `thence` follows, it takes three courses after them to count as the boundary.

**Which numbers are unclear.** A distance is refused, and not read from its tail, if letters are run
together with its figures (`1O5 feet`, `l20 feet`), if a space splits it (`1 200 feet`), or if its
words don't make one number (`one hundred twnety five feet`). `a hundred and twenty feet` and
`N42E120ft` are sound. A misspelling is noticed if it comes after the hundreds or thousands, or is
within one letter of `twenty` to `ninety`, `hundred` or `thousand`. A worse one at the start, as in
`tweeeny five feet`, is taken for prose, and so are the `l` of `l 20 feet` and the `1` of `1, 200 feet`.

## Its rules, and how they're kept

**Degrees, minutes and seconds are kept exactly, and impossible bearings are refused.** It's
proved that an angle is exactly the sum of the three numbers that it's made from, and that whole
degrees and minutes come back unchanged, with their seconds. It's proved that one is refused if
it's negative or over 90°, or has 60 or more minutes or seconds, and that any other with whole
degrees and minutes is accepted. Finding those numbers in the prose, refusing a bearing such as
"North 42 South", and printing an angle are only tested.

**A suggested correction changes one course, and brings the gap within tolerance.** Every
suggestion is checked by reading the whole corrected text again. It's proved that in each one that
passes, exactly one course reads differently, every course can be read, and the end is within the
tolerance of the start. That the search finds the slips above, the order of its suggestions, and
that the page applies the one that it shows are only tested.

**No area is given for an outline that crosses itself or stays open.** It's proved that there's no
area unless there are at least three courses, all of them can be read, and the end is within the
tolerance of the start. It's proved that there's none if two sides that aren't neighbors share any
point. That a side which runs back along its neighbor is caught, that a sound outline isn't taken
for a crossed one, and the size of the area are only tested, partly against a model that counts
squares on a grid.

**A course that's left with two possible lengths is refused.** It's proved that the choice among a
course's distances is a refusal if several are totals, or if none is and several are left, and that
otherwise it's the one total or the one that's left. Finding the distances, telling what each one
measures, and that a width, an offset or a point passed changes nothing are only tested, partly on
generated deeds. So are the rules for ties, closing remarks and unclear numbers.

The proofs take each course's run north and east as given. That's worked out with floats and
rounded to a micrometer, and is only tested. It's proved that the gap is exactly their sum.

It's also proved that adding, changing or deleting a parcel leaves the others on the shelf as they
were. Saving the shelf, undo, the closing course, and all that the page draws are only tested.

## What was decided where the brief is silent

- The tolerance is a distance, which is chosen for each parcel, and starts at 0.1 feet.
- The area is measured with the last course drawn to the start, and nothing else is adjusted.
- Sides that touch, or come within about a tenth of a millimeter, count as crossing.
- A number has at most four decimals. `42.1530°` is decimal degrees, and not 42°15'30".
- A foot is the international foot. Figures are in meters if most courses are, and else in feet.
- The drawing stops at a course that's refused, since the next has nowhere to start.
- Each course gets only its best correction. One that would close the outline but make it cross
  itself is offered last, and says so.
- The closing course is only offered until the words say that they've reached the beginning, since
  it would hide a slip.

## The code

| In site/src | |
|-|-|
| survey/ | Bearings, courses and exact geometry |
| prose/ | Reading a description, and finding its corrections |
| review, marking, sheet, traverse, closing, advice, figures | What the page shows, as plain functions |
| shelf, history, tolerance, examples | What's saved and undone |
| desk, search, attention, screen | The page's state |
| app, views/ | The markup and its styles |

The page uses Stet's look, icons, panes, zoomable, data table, undo, menus and dialog. Two parts
that might have fitted were left. `CodeField` doesn't wrap lines, which prose needs, so the editor
is a textarea over a marked copy of its text. `widgets/shortcuts` ignores Ctrl+Z in a text field,
which is the one place where this page needs it.
