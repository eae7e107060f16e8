// An editor for land descriptions, which draws the boundary as it's typed.
import icons { Icon }
import extra/panes { Pane, Panes }
import widgets/dialog
import ./desk
import ./views/course_table { CourseTable }
import ./views/editor { Editor }
import ./views/findings { Findings }
import ./views/plat { Plat }
import ./views/toolbar { Toolbar }
import ./views/totals { Totals }

const layout = [Pane { label: "Description", least: 340 }, Pane { label: "Drawing", least: 380 }]

view Page() {
  <div class="page">
    <header class="masthead">
      <h1><Icon name={icons.drafting_compass}/>"Boundary Description Writer"</h1>
      <Toolbar/>
    </header>
    <main>
      <div class="bench">
        <Panes panes={layout}>
          view pane(index) {
            if index == 0 { <Words/> } else { <Drawing/> }
          }
        </Panes>
      </div>
      <CourseTable/>
    </main>
    <dialog.ConfirmDialog/>
  </div>
}

view Words() {
  <section class="words">
    <header>
      <input
        aria-label="Parcel name"
        placeholder="Untitled parcel"
        value={desk.parcel.name}
        on.input={desk.rename(value)}
      />
    </header>
    <Editor key={desk.open_id}/>
    <Findings/>
  </section>
}

view Drawing() {
  <section class="drawing">
    <Totals/>
    <Plat/>
  </section>
}
