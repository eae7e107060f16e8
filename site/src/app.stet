// An editor for land descriptions, which draws the boundary as it's typed.
import icons { Icon }
import extra/panes { Pane, Panes }
import widgets/dialog
import ./screen
import ./views/course_table { CourseTable }
import ./views/plat { Plat }
import ./views/rescue { Rescue }
import ./views/toolbar { Toolbar }
import ./views/totals { Totals }
import ./views/words { Words, hear_undo_keys, hear_undo_menu }

const layout = [Pane { label: "Description", least: 340 }, Pane { label: "Drawing", least: 380 }]

view Page() {
  <div class="page" on.keydown={hear_undo_keys(event)} on.beforeinput={hear_undo_menu(event)}>
    <header class="masthead">
      <h1><Icon name={icons.drafting_compass}/>"Boundary Description Writer"</h1>
      <p>"Draws a parcel as you describe it, and finds the slip if it won't close."</p>
      <Toolbar/>
    </header>
    <Rescue/>
    <main>
      <div class="bench">
        if screen.is_narrow {
          <Drawing/>
          <Words/>
        } else {
          <Panes panes={layout}>
            view pane(index) {
              if index == 0 { <Words/> } else { <Drawing/> }
            }
          </Panes>
        }
      </div>
      <CourseTable/>
    </main>
    <dialog.ConfirmDialog/>
  </div>
}

view Drawing() {
  <section class="drawing">
    <Totals/>
    <Plat/>
  </section>
}
