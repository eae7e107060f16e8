// The table of courses under the bench.
import browser
import icons { Icon }
import extra/data_table { Column, Width, column }
import ../attention
import ../desk
import ../review { Status }
import ../screen
import ../traverse

var wants_balance = false

live balance = if @wants_balance { desk.review.balance() } else { none }
live has_curve = desk.review.outline.has_curve()

// These let a phone show the first three columns, and a laptop all of a curve's.
live bearing_width: Width = if screen.is_narrow { 176 } else { 200 }
live width: Width? = if screen.is_narrow { 94 } else if @has_curve { 100 } else { none }

live usual_columns: List<Column> = [
  column("number", "Course", sortable: false, width: 72),
  column("bearing", "Bearing", sortable: false, width: @bearing_width),
  column("distance", "Distance", sortable: false, width: @width, numeric: true),
  column("latitude", "Latitude", sortable: false, width: @width, numeric: true),
  column("departure", "Departure", sortable: false, width: @width, numeric: true),
  column("northing", "Northing", sortable: false, width: @width, numeric: true),
  column("easting", "Easting", sortable: false, width: @width, numeric: true),
]

const curve_columns: List<Column> = [
  column("side", "Side", sortable: false, width: 100),
  column("radius", "Radius", sortable: false, width: 100, numeric: true),
  column("arc", "Arc", sortable: false, width: 100, numeric: true),
  column("angle", "Central angle", sortable: false, numeric: true),
]

live columns = if @has_curve { @usual_columns + curve_columns } else { @usual_columns }
live sides = @balance?.sides else desk.review.outline.sides
live rows = traverse.rows(desk.review.outline, @sides, desk.review.system)

fn download() {
  text = traverse.to_csv(@rows, desk.review.system, @balance is not none)
  Files.download(File([text], "courses.csv"))
}

table why_no_balanced_area(status: Status) -> Str {
  :closed(_)  => "the balanced outline crosses itself"
  :crossed(_) => "the outline as written crosses itself"
  else        => "the outline as written is open"
}

pub view CourseTable() {
  live table = data_table.table(@rows, row => "{row.number}", @columns, is_paged: false)
  has_every_call = @rows.size == desk.review.description.calls.size
  is_whole = has_every_call and desk.review.status is not :two_parcels

  <section class="courses" class.curved={@has_curve}>
    <header>
      <h2>"Table of courses"</h2>
      <label>
        <input type="checkbox" autocomplete="off" checked={edit @wants_balance}/>
        "Balance by the compass rule"
      </label>
      <button class="ghost" disabled={@rows.is_empty() or not is_whole} on.click={download()}>
        <Icon name={icons.download}/>"Download CSV"
      </button>
    </header>
    <data_table.Table
      table={@table}
      label="Courses"
      empty="There are no courses yet."
      cards={false}
    >
      view cell(row, field) {
        if field == "number" {
          <button
            class="link"
            aria-label="Go to course {row.number}"
            on.click={attention.go_to_course(row.number - 1)}
          >
            {row.number}
          </button>
        } else {
          "{@table.cell_text(row, field)}"
        }
      }
    </data_table.Table>
    <p class="muted">
      if not has_every_call {
        <strong>"The table stops at course {@rows.size + 1}, which can't be read. "</strong>
      } else if not is_whole {
        <strong>"The table stops at the second parcel. "</strong>
      }
      if @balance is some(balance) {
        <strong>
          "Latitudes, departures, northings and eastings are balanced by the compass rule. "
        </strong>
        if balance.square_meters is some(area) {
          <strong>"Balanced area: {desk.review.system.area(area)}. "</strong>
        } else {
          <strong>"No area is given, because {why_no_balanced_area(desk.review.status)}. "</strong>
        }
      } else if @wants_balance {
        <strong>"Nothing is balanced, because the gap is unknown. "</strong>
      }
      "Figures are in {desk.review.system.name}. Latitude and departure are how far a course goes north and east. "
      "Northing and easting are where it ends, from the point of beginning."
      if @has_curve { " A curve's bearing and distance are those of its chord." }
    </p>
  </section>
}
