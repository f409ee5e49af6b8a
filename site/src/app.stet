import ./art/ink
import ./night/ceiling { Ceiling }
import ./notebook { Entry }
import ./rules/casebook
import ./rules/habits { Resident }

live case = casebook.case_for(2)

view Page() {
  <main>
    <h1>"Who Is Tapping Upstairs"</h1>
    <ink.Patterns/>
    <div class="spread">
      <Ceiling
        seen={@case.evidence(none)}
        creaks={@case.lesson.room.creaks}
        cat={@case.lesson.room.cat}
      />
      <aside class="notebook">
        <ul class="entries">
          for resident in Resident.all { <Entry resident={resident}/> }
        </ul>
      </aside>
    </div>
  </main>
}
