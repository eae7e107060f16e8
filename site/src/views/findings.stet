// Says whether the boundary closes, and if it doesn't, what might be done.
import icons { Icon }
import ../advice
import ../attention
import ../closing
import ../desk
import ../prose/corrections { Correction }
import ../search
import ../tolerance { Tolerance }

pub view Findings() {
  <section class="findings" aria-label="Findings" tabindex="-1">
    <header>
      <Headline/>
      <label>
        "Tolerance"
        <select value={desk.tolerance} on.change={desk.set_tolerance(value)}>
          for choice in Tolerance.all { <option value={choice.name}>{choice.label}</option> }
        </select>
      </label>
    </header>
    <Explanation/>
    if not search.found.is_empty() {
      <ol class="corrections">
        for correction in search.found { <Suggestion correction={correction}/> }
      </ol>
    }
  </section>
}

type Mood = quiet | fault | mended

view Headline() {
  (mood, icon, words) = match desk.review.status {
    :blank => (Mood.quiet, icons.pen_line, "Write the first course")
    :unreadable if advice.refusals(desk.review.description).all(it => it.problem.is_incomplete()) =>
      (Mood.quiet, icons.pen_line, "A course is unfinished")
    :unreadable => (Mood.fault, icons.circle_x, "A course is refused")
    :two_parcels => (Mood.fault, icons.circle_x, "A second parcel is refused")
    :unfinished => (Mood.quiet, icons.route, "The boundary is still open")
    :misses => (Mood.fault, icons.triangle_alert, "The boundary doesn't close")
    :crossed(_) => (Mood.fault, icons.triangle_alert, "The boundary crosses itself")
    :closed(_) => (Mood.mended, icons.circle_check, "The boundary closes")
  }

  <h2 aria-live="polite" class={mood.name}>
    <Icon name={icon}/>{words}
  </h2>
}

view Explanation() {
  match desk.review.status {
    :blank => <p>
      "Try “thence North 42 degrees East, 120 feet”, or just N 42°15'30\" E 120'. "
      "Distances can be in feet, meters, yards, rods, chains or links. "
      "Words in brackets are skipped."
    </p>
    :unreadable => <ul class="refusals">
      for refusal in advice.refusals(desk.review.description) {
        <li>
          <button class="link" on.click={attention.place_caret(refusal.phrase.end)}>
            {refusal.name}
          </button>". "
          {refusal.reason(desk.review.system, desk.tolerance)}
        </li>
      }
    </ul>
    :two_parcels => <SecondParcel/>
    :misses if search.is_busy => <p>"Looking for slips…"</p>
    :unfinished | :misses if not search.found.is_empty() => <p>
      {advice.about_corrections(search.found.size)}
    </p>
    :unfinished => <NextCourse/>
    :misses => <p>
      "No common slip explains the gap. "
      {advice.where_to_look(desk.review.description, desk.tolerance.micrometers)}
    </p>
    :crossed(crossing) => <p>
      "Course {crossing.second + 1} runs into course {crossing.first + 1}, so there's no area to give."
    </p>
    :closed(_) => <p>
      "It ends within {desk.tolerance.label} of where it began, and never crosses itself."
    </p>
  }
}

view SecondParcel() {
  opening = desk.review.description.second_parcel else return

  <p>
    "A second parcel starts with “"
    <button class="link" on.click={attention.place_caret(opening.start)}>
      {opening.of(desk.text)}
    </button>
    "”. Each parcel or exception needs a description of its own."
  </p>
}

view NextCourse() {
  if closing.propose(desk.text, desk.review, desk.tolerance.micrometers) is some(last) {
    <p>"Go on with the next course, or finish with a straight line home."</p>
    <div class="offer closing">
      <div>
        <p class="rewording">{last.phrase}</p>
        <small>
          "This is worked out from the other courses, so it would hide any slip in them."
        </small>
      </div>
      <button on.click={desk.rewrite(last.text)}>"Add this course"</button>
    </div>
  } else {
    <p>"Go on with the next course."</p>
  }
}

view Suggestion(correction: Correction) {
  changed = correction.changed
  phrase = (desk.review.description.calls.get(correction.call) else return).extent()
  number = correction.call + 1

  <li
    class="offer"
    on.pointerenter={attention.point_at(correction.call)}
    on.pointerleave={attention.point_at(none)}
    on.focusin={attention.point_at(correction.call)}
    on.focusout={attention.point_at(none)}
  >
    <div>
      <h3>
        "Course {number}: {correction.slip.title}"
        if search.found.size > 1 and search.found[1].rank() > correction.rank() {
          <span class="badge warning">"Most likely"</span>
        }
      </h3>
      <p class="rewording">
        {desk.text[phrase.start..changed.start]}
        <del>{changed.of(desk.text)}</del>
        <ins>{correction.replacement}</ins>
        {desk.text[changed.end..phrase.end]}
      </p>
      <small>{outcome(correction)}</small>
    </div>
    <button
      class.primary={correction.call == search.found[0].call}
      aria-label="Apply to course {number}"
      on.click={apply(correction)}
    >
      "Apply"
    </button>
  </li>
}

// The suggestion goes from under the pointer, and so never hears it leave.
fn apply(correction: Correction) {
  desk.rewrite(correction.text)
  attention.point_at(none)
}

fn outcome(correction: Correction) -> Text {
  system = desk.review.system
  gap = "Leaves a gap of {system.length(correction.outline.end().reach())}"
  if correction.verdict is :closed(area) {
    "{gap}, and encloses {system.area(area)}."
  } else {
    "{gap}, but the outline would cross itself."
  }
}
