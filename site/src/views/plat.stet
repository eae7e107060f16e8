// The drawing of the boundary, which surveyors call a plat.
import extra/zoomable { Zoom, Zoomable }
import ../attention
import ../desk
import ../marking
import ../screen
import ../search
import ../sheet { Caption, Sheet, Spot, uncrowded }
import ../survey/curve { Curve }
import ../survey/edge { Edge }
import ../survey/outline { Crossing }
import ../survey/plane { Line, Point, origin }

var zoom = Zoom()

// Pens and lettering keep their size while the ground is enlarged.
live pen = 1.0 / @zoom.scale
live sides = desk.review.outline.edges()
live ties = desk.review.tie_edges()
live previewed = attention.preview.map(it => it.outline.edges()[it.call..].list()) else []
live paper = if screen.is_narrow { (420.0, 340.0) } else { (720.0, 560.0) }
live sheet = Sheet.fitting(points_to_show(), @paper.0, @paper.1)
live is_clockwise = desk.review.outline.is_clockwise()

live crossing: Crossing? = if desk.review.status is :crossed(it) { it } else { none }
live arc_crossing = desk.review.outline.place_on_arc(try @crossing, desk.tolerance.micrometers)

live crossing_spot: Spot? = if @arc_crossing is some(point) {
  @sheet.spot(point)
} else if @crossing is some(it) {
  @sheet.meeting(@sides[it.first].chord, @sides[it.second].chord)
} else {
  none
}

live captions = List.filled_by(@sides.size, index => caption_of(index))

live number_spots = @captions.map(it => it.spot_below(badge_offset_of(it), @zoom.scale))
live numbered = Set.of(uncrowded(@number_spots, search.found.first()?.call))

fn caption_of(index: Size) -> Caption {
  (side, is_crossed) = (@sides[index], @crossing?.involves(index) else false)
  if side.is_arc {
    @sheet.arc_caption(side, @is_clockwise, obstacle: if is_crossed { @arc_crossing } else { none })
  } else {
    @sheet.caption(
      side.chord,
      @is_clockwise,
      obstacle: if is_crossed { @crossing_spot } else { none },
    )
  }
}

// A radius takes less room to write than a bearing.
fn has_room(caption: Caption) -> Bool {
  caption.room * @zoom.scale > (if caption.center_below is none { 104.0 } else { 70.0 })
}

fn path(edges: [Edge]) -> Text { @sheet.path(@sheet.lines(edges)) }

task show_all_of_each_parcel {
  restart on desk.open_id

  @zoom = Zoom()
}

// There's room for every preview, so that the sheet holds still under the pointer. A landmark
// that's far away is left off, since the parcel would shrink to a dot.
fn points_to_show() -> List<Point> {
  reach = F64(desk.review.outline.perimeter()) / 3.0
  near_ties = @ties.flat_map(rough_lines).map(it => it.from).filter(point => point.reach() <= reach)
  previews = search.found.flat_map(it => it.outline.edges())
  [origin] + (@sides + previews).flat_map(rough_lines).map(it => it.to) + near_ties
}

fn rough_lines(edge: Edge) -> List<Line> { edge.lines(24) }

pub view Plat() {
  <div class="plat" style.--pen={@pen}>
    <Zoomable label="Plat" zoom={edit @zoom} most={32.0} fills>
      <svg
        viewBox="0 0 {@sheet.width} {@sheet.height}"
        role="img"
        aria-label="The boundary, with north at the top"
      >
        if not @sides.is_empty() or not @previewed.is_empty() { <Layers/> }
      </svg>
    </Zoomable>
    <NorthArrow/>
    if attention.preview is some(correction) {
      <p class="legend">"With course {correction.call + 1} corrected"</p>
    }
    if desk.review.status is :blank {
      <p class="invitation">"The boundary will be drawn here as you write."</p>
    }
  </div>
}

// These go from the bottom up.
view Layers() {
  if desk.review.status is :closed(_) { <polygon class="land" points={path(@sides)}/> }
  if not @ties.is_empty() { <polyline class="ties" points={path(@ties)}/> }
  if not @previewed.is_empty() {
    <polyline class="preview" points={path(@previewed)}/>
  }
  for index, side in @previewed key index {
    if side.is_arc { <PreviewLabel index={index}/> }
  }
  if desk.review.status is :unfinished | :misses { <Gap/> }
  for index, _ in @sides key index { <Side index={index}/> }
  for index, side in @sides key index {
    <circle class="corner" r="3.5" transform={pinned(@sheet.spot(side.chord.to))}/>
  }
  if @crossing_spot is some(spot) { <circle class="crossing" r="13" transform={pinned(spot)}/> }
  <Beginning/>
  <ScaleBar/>
}

fn pinned(spot: Spot) -> Text { "translate({spot.coordinates()}) scale({@pen})" }

view Side(index: Size) {
  side = @sides.get(index) else return
  course = desk.review.outline.courses[index]
  tone = marking.tone_of(index, desk.review, search.found)
  caption = @captions[index]
  badge_offset = badge_offset_of(caption)

  <g
    class="side"
    role="presentation"
    class.current={attention.course == index}
    data-course={index + 1}
    data-tone={tone}
    on.pointerenter={attention.point_at(index)}
    on.pointerleave={attention.point_at(none)}
    on.click={attention.go_to_course(index)}
  >
    <polyline class="halo" points={path([side])}/>
    <polyline class="ink" points={path([side])}/>
    <g transform="{pinned(caption.middle)} rotate({caption.degrees})">
      if has_room(caption) and course.curve is some(curve) {
        <CurveLabel curve={curve} caption={caption}/>
      } else if has_room(caption) {
        <text y={caption.outward * 12.0}>{course.bearing.label()}</text>
        <text class="inner" y={caption.outward * -12.0}>
          {desk.review.system.length(F64(course.length))}
        </text>
      }
      if @numbered.has(index) {
        <g class="number-tag" transform="translate(0 {badge_offset}) rotate({-caption.degrees})">
          <circle r="9"/>
          <text>{index + 1}</text>
        </g>
      }
    </g>
  </g>
}

fn badge_offset_of(caption: Caption) -> F64 {
  if has_room(caption) {
    caption.below(caption.outward * 33.0, @zoom.scale)
  } else {
    caption.outward * 15.0
  }
}

view CurveLabel(curve: Curve, caption: Caption) {
  system = desk.review.system

  <text y={caption.below(caption.outward * 12.0, @zoom.scale)}>
    "R {system.length(F64(curve.radius))}"
  </text>
  <text class="inner" y={caption.below(caption.outward * -12.0, @zoom.scale)}>
    "L {system.length(F64(curve.arc()))}"
  </text>
}

// A curve in the sketch goes without its label if that would run into one of the boundary's.
view PreviewLabel(index: Size) {
  correction = attention.preview else return
  curve = correction.outline.courses.get(correction.call + index)?.curve else return
  caption = @sheet.arc_caption(@previewed[index], correction.outline.is_clockwise())
  is_clear = @captions.all(it => it.middle.apart_from(caption.middle) * @zoom.scale > 70.0)

  if has_room(caption) and is_clear {
    <g class="preview-label" transform="{pinned(caption.middle)} rotate({caption.degrees})">
      <CurveLabel curve={curve} caption={caption}/>
    </g>
  }
}

view Gap() {
  end = desk.review.outline.end()

  <g class="gap" class.misses={desk.review.status is :misses}>
    <polyline points={@sheet.path([Line { from: end, to: origin }])}/>
    <circle r="9" transform={pinned(@sheet.spot(end))}/>
  </g>
}

view Beginning() {
  spot = @sheet.spot(origin)
  gap = Line { from: desk.review.outline.end(), to: origin }
  away = @sheet.clearest_way(origin, @sheet.lines(@sides + @ties + @previewed) + [gap])

  <g class="beginning" transform={pinned(spot)}>
    <title>"Point of beginning"</title>
    <path d="M0 -8 L7 5 H-7 Z"/>
    <text x={away.cos() * 32.0} y={away.sin() * 22.0}>"P.O.B."</text>
  </g>
}

view ScaleBar() {
  bar = @sheet.scale_bar(desk.review.system)

  <g class="scale-bar" transform="translate(16 {@sheet.height - 16.0})">
    <rect width={bar.width} height="4"/>
    <rect class="filled" width={bar.width / 2.0} height="4"/>
    <text x={bar.width + 6.0} y="2">{bar.label}</text>
  </g>
}

view NorthArrow() {
  <svg class="north-arrow" viewBox="-16 -40 32 64" aria-hidden="true">
    <text y="-28">"N"</text>
    <path d="M0 -22 L9 20 L0 12 Z"/>
    <path class="filled" d="M0 -22 L-9 20 L0 12 Z"/>
  </svg>
}
