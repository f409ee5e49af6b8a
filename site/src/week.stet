// The row of nights at the top of the page. A solved night shows who was caught.
import icons { Icon }
import ./art/faces { Portrait }
import ./art/star { Star }
import ./rules/casebook { Night, nights_in_week }
import ./state/game
import ./state/scene
import ./words/story

pub view Week() {
  <nav class="week" aria-label="Nights">
    for night in 1..=nights_in_week { <Weekday night={night}/> }
    <button
      aria-label="The show"
      aria-current={if scene.is_at_show { "step" } else { "false" }}
      disabled={not game.has_named_everyone}
      on.click={scene.open_door()}
    >
      <Icon name={icons.sparkles}/>"Show"
    </button>
  </nav>
}

view Weekday(night: Night) {
  live day = story.chapter(night).day
  live has_star = game.has_star(night)

  <button
    aria-label={@day}
    aria-describedby={if @has_star { "star-{night}" } else { none }}
    aria-current={if night == game.night and not scene.is_at_show { "step" } else { "false" }}
    disabled={night > game.frontier}
    on.click={scene.visit(night)}
  >
    if night < game.frontier {
      <span class="caught">
        for pupil in casebook.pupils_on(night) { <Portrait resident={pupil} mood={:beaming}/> }
      </span>
    }
    {@day.first_bytes(3)}
    if @has_star { <Star id="star-{night}" class="earned"/> }
  </button>
}
