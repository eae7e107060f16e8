// An editor for land descriptions, which draws the boundary as it's typed.
import icons { Icon }
import extra/panes { Pane, Panes }
import ./views/course_table { CourseTable }
import ./views/editor { Editor }
import ./views/findings { Findings }
import ./views/plat { Plat }
import ./views/totals { Totals }

const layout = [Pane { label: "Description", least: 340 }, Pane { label: "Drawing", least: 380 }]

view Page() {
  <div class="page">
    <header class="masthead">
      <h1><Icon name={icons.drafting_compass}/>"Boundary Description Writer"</h1>
    </header>
    <main>
      <div class="bench">
        <Panes panes={layout}>
          view pane(index) {
            if index == 0 { <Words/> } else { <Drawing/> }
          }
        </Panes>
      </div>
      <CourseTable/>
    </main>
  </div>
}

view Words() {
  <section class="words">
    <Editor/>
    <Findings/>
  </section>
}

view Drawing() {
  <section class="drawing">
    <Totals/>
    <Plat/>
  </section>
}
