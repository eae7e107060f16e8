// The figures above the plat.
import ../desk
import ../figures
import ../review { Status }

table why_no_area(status: Status) -> Str {
  :crossed(_)  => "The outline crosses itself"
  :unreadable  => "A course can't be read"
  :two_parcels => "There's a second parcel"
  :blank       => "No courses yet"
  else         => "The outline is open"
}

pub view Totals() {
  (status, system) = (desk.review.status, desk.review.system)
  perimeter = desk.review.outline.perimeter()

  <dl class="totals">
    <div id="gap" class.fault={status is :misses}>
      <dt>"Misses the start by"</dt>
      if desk.review.gap() is some(gap) {
        <dd>{system.gap(desk.review.outline.end(), desk.tolerance)}</dd>
        <dd>
          if status is :unfinished { "So far" } else { {figures.precision(gap, perimeter)} }
        </dd>
      } else {
        <dd class="absent">"Unknown"</dd>
      }
    </div>
    <div id="area">
      <dt>"Area"</dt>
      if status is :closed(area) {
        <dd>{system.area(area)}</dd>
        <dd>{system.plots(area)}</dd>
      } else {
        <dd class="absent">"Not given"</dd>
        <dd>{why_no_area(status)}</dd>
      }
    </div>
    <div id="perimeter">
      <dt>"Length of courses"</dt>
      if status is :blank | :unreadable | :two_parcels {
        <dd class="absent">"Unknown"</dd>
      } else {
        <dd>{system.length(F64(perimeter))}</dd>
        <dd>{desk.review.outline.courses.size.with_noun("course", "courses")}</dd>
      }
    </div>
  </dl>
}
