// What happens when an accusation doesn't stick.
import widgets/dialog
import ../art/figures { Figure }
import ../rules/habits { Resident }
import ../words/cast
import ../words/lines { Line }
import ../words/prints { part_letter }

pub view Refuted(suspect: Resident, line: Line, on.close) {
  <dialog.Dialog aria-label="A false accusation" on.close={on.close()}>
    <h2>"You owe an apology"</h2>
    <div class="doorstep">
      <div class="neighbor"><Figure resident={suspect} mood={:outraged}/></div>
      <blockquote class="speech">
        <cite>{cast.name(suspect)}</cite><p>{cast.retort(suspect)}</p>
      </blockquote>
    </div>
    <p class="reason">{line.text}</p>
    <footer><button class="primary" on.click={on.close()}>"Show me"</button></footer>
  </dialog.Dialog>
}

// This says the same whether or not the accusation was true.
pub view Unproved(accused: List<Resident>, doubts: List<Int>, on.close) {
  // A thump in another tab leaves no doubt, and so nothing to say.
  suspect = accused[doubts.first() else return]
  parts = if accused.size == 1 {
    ""
  } else {
    doubts.map(it => " as pupil {part_letter(it)}").join(", and")
  }

  <dialog.Dialog aria-label="Not proved" on.close={on.close()}>
    <h2>"It could be. But can you prove it?"</h2>
    <div class="doorstep">
      <div class="neighbor"><Figure resident={suspect}/></div>
      <blockquote class="speech">
        <cite>{cast.name(suspect)}</cite><p>"Is that all you have? Good night."</p>
      </blockquote>
    </div>
    <p class="reason">
      "Somebody else would have left the very same prints{parts}. Thump the ceiling with the broom, and see what changes."
    </p>
    <footer><button class="primary" on.click={on.close()}>"Back to bed"</button></footer>
  </dialog.Dialog>
}
