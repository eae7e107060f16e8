// The drawing of the boundary, which surveyors call a plat.
import extra/zoomable { Zoom, Zoomable }
import ../attention
import ../desk
import ../marking
import ../screen
import ../search
import ../sheet { Sheet, Spot }
import ../survey/plane { Line, Point, origin }

var zoom = Zoom()

// Pens and lettering keep their size while the ground is enlarged.
live pen = 1.0 / @zoom.scale
live sides = desk.review.outline.sides
live ties = desk.review.tie_lines()
live previewed = attention.preview.map(it => it.outline.sides[it.call..].list()) else []
live paper = if screen.is_narrow { (420.0, 340.0) } else { (720.0, 560.0) }
live sheet = Sheet.fitting(points_to_show(), @paper.0, @paper.1)
live is_clockwise = desk.review.outline.is_clockwise()

live crossing_spot = if desk.review.status is :crossed(crossing) {
  @sheet.meeting(@sides[crossing.first], @sides[crossing.second])
} else {
  none
}

task show_all_of_each_parcel {
  restart on desk.open_id

  @zoom = Zoom()
}

// There's room for every preview, so that the sheet holds still under the pointer. A landmark
// that's far away is left off, since the parcel would shrink to a dot.
fn points_to_show() -> List<Point> {
  reach = F64(desk.review.outline.perimeter()) / 3.0
  near_ties = @ties.map(tie => tie.from).filter(point => point.reach() <= reach)
  previews = search.found.flat_map(it => it.outline.sides)
  [origin] + (@sides + previews).map(side => side.to) + near_ties
}

pub view Plat() {
  <div class="plat" style.--pen={@pen}>
    <Zoomable label="Plat" zoom={edit @zoom} most={32.0} fills>
      <svg
        viewBox="0 0 {@sheet.width} {@sheet.height}"
        role="img"
        aria-label="The boundary, with north at the top"
      >
        if not @sides.is_empty() or not @previewed.is_empty() { <Layers/> }
      </svg>
    </Zoomable>
    <NorthArrow/>
    if attention.preview is some(correction) {
      <p class="legend">"With course {correction.call + 1} corrected"</p>
    }
    if desk.review.status is :blank {
      <p class="invitation">"The boundary will be drawn here as you write."</p>
    }
  </div>
}

// These go from the bottom up.
view Layers() {
  if desk.review.status is :closed(_) { <polygon class="land" points={@sheet.path(@sides)}/> }
  if not @ties.is_empty() { <polyline class="ties" points={@sheet.path(@ties)}/> }
  if not @previewed.is_empty() {
    <polyline class="preview" points={@sheet.path(@previewed)}/>
  }
  if desk.review.status is :unfinished | :misses { <Gap/> }
  for index, _ in @sides key index { <Side index={index}/> }
  for index, side in @sides key index {
    <circle class="corner" r="3.5" transform={pinned(@sheet.spot(side.to))}/>
  }
  if @crossing_spot is some(spot) { <circle class="crossing" r="13" transform={pinned(spot)}/> }
  <Beginning/>
  <ScaleBar/>
}

fn pinned(spot: Spot) -> Text { "translate({spot.coordinates()}) scale({@pen})" }

view Side(index: Size) {
  side = @sides.get(index) else return
  course = desk.review.outline.courses[index]
  tone = marking.tone_of(index, desk.review, search.found)
  obstacle = if tone == :crossing { @crossing_spot } else { none }
  caption = @sheet.caption(side, @is_clockwise, obstacle: obstacle)
  has_room = caption.room * @zoom.scale > 104.0
  badge_offset = caption.outward * (if has_room { 33.0 } else { 15.0 })

  <g
    class="side"
    role="presentation"
    class.current={attention.course == index}
    data-course={index + 1}
    data-tone={tone}
    on.pointerenter={attention.point_at(index)}
    on.pointerleave={attention.point_at(none)}
    on.click={attention.go_to_course(index)}
  >
    <polyline class="halo" points={@sheet.path([side])}/>
    <polyline class="ink" points={@sheet.path([side])}/>
    <g transform="{pinned(caption.middle)} rotate({caption.degrees})">
      if has_room {
        <text y={caption.outward * 12.0}>{course.bearing.label()}</text>
        <text class="inner" y={caption.outward * -12.0}>
          {desk.review.system.length(F64(course.length))}
        </text>
      }
      <g class="number-tag" transform="translate(0 {badge_offset}) rotate({-caption.degrees})">
        <circle r="9"/>
        <text>{index + 1}</text>
      </g>
    </g>
  </g>
}

view Gap() {
  end = desk.review.outline.end()

  <g class="gap" class.misses={desk.review.status is :misses}>
    <polyline points={@sheet.path([Line { from: end, to: origin }])}/>
    <circle r="9" transform={pinned(@sheet.spot(end))}/>
  </g>
}

view Beginning() {
  spot = @sheet.spot(origin)
  gap = Line { from: desk.review.outline.end(), to: origin }
  away = @sheet.clearest_way(origin, @sides + @ties + @previewed + [gap])

  <g class="beginning" transform={pinned(spot)}>
    <title>"Point of beginning"</title>
    <path d="M0 -8 L7 5 H-7 Z"/>
    <text x={away.cos() * 32.0} y={away.sin() * 22.0}>"P.O.B."</text>
  </g>
}

view ScaleBar() {
  bar = @sheet.scale_bar(desk.review.system)

  <g class="scale-bar" transform="translate(16 {@sheet.height - 16.0})">
    <rect width={bar.width} height="4"/>
    <rect class="filled" width={bar.width / 2.0} height="4"/>
    <text x={bar.width + 6.0} y="2">{bar.label}</text>
  </g>
}

view NorthArrow() {
  <svg class="north-arrow" viewBox="-16 -40 32 64" aria-hidden="true">
    <text y="-28">"N"</text>
    <path d="M0 -22 L9 20 L0 12 Z"/>
    <path class="filled" d="M0 -22 L-9 20 L0 12 Z"/>
  </svg>
}
