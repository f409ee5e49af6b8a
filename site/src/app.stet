import ./art/ink
import ./night/ceiling { Ceiling }
import ./rules/casebook

live case = casebook.case_for(2)

view Page() {
  <main>
    <h1>"Who Is Tapping Upstairs"</h1>
    <ink.Patterns/>
    <Ceiling
      seen={@case.evidence(none)}
      creaks={@case.lesson.room.creaks}
      cat={@case.lesson.room.cat}
    />
  </main>
}
