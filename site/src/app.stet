// Who Is Tapping Upstairs: a mystery that's told in misprinted footsteps.
import icons { Icon }
import widgets/dialog
import widgets/tabs
import widgets/toasts
import widgets/tooltips
import ./art/ink
import ./day/day { Day }
import ./finale/landing { Landing }
import ./help { Help }
import ./night/bedroom { EscapeKey }
import ./night/night { Night }
import ./night/solution
import ./night/suspects
import ./night/vigil { vigil }
import ./sound
import ./state/game
import ./state/scene { Time }
import ./week { Week }
import ./words/story

// The second half of a double click never leaves the solution.
claim before solution.wake_up() { solution.is_meant returned true }
claim before solution.answer_door() { solution.is_meant returned true }

// Saving a new game stops this, and only a toast that has a button goes when its caller stops.
task report_lost_game {
  run while game.is_save_unreadable

  text = "Your saved game couldn’t be read, so the week has started again."
  _ = await toasts.show_with_button(text, "Carry on", kind: :warning, duration: 0s)
}

view Page() {
  <div class="house light at-{scene.time.name}">
    <header id="masthead" class="masthead">
      <h1>"Who Is Tapping Upstairs"</h1>
      <Week/>
      <div class="controls"><Help/><SoundSwitch/></div>
    </header>
    if scene.is_at_show { <Landing/> } else { <Episode key={game.night}/> }
    <ink.Patterns/>
    <tooltips.Tooltips/>
    <toasts.ToastList/>
    <dialog.ConfirmDialog/>
  </div>
}

view SoundSwitch() {
  live label = "Turn the sound {if sound.is_on { "off" } else { "on" }}"

  <button class="icon" aria-label={@label} data-tip={@label} on.click={sound.toggle()}>
    <Icon name={if sound.is_on { icons.volume_2 } else { icons.volume_x }}/>
  </button>
}

// One day and its night.
view Episode() {
  live chapter = story.chapter(game.night)
  live lineup = suspects.lineup()

  // If you begin by day, the lesson starts when you go to bed.
  live bed = vigil(scene.time == :day, @lineup)

  <EscapeKey bed={@bed}/>
  <main>
    <header class="chapter">
      <h2><small>"{@chapter.day} "</small>{@chapter.title}</h2>
      <p>{@chapter.story}</p>
      <tabs.Tabs
        id="time"
        aria-label="Time of day"
        items={Time.all}
        selected={scene.time}
        on.select={scene.go_to(value)}
      >
        view label(time) {
          if time == :day {
            <Icon name={icons.sun}/>"The stairs"
          } else {
            <Icon name={icons.moon}/>"The ceiling"
          }
        }
      </tabs.Tabs>
    </header>
    <tabs.Panel id="time">
      match scene.time {
        :day => <Day/>
        :night => <Night bed={@bed} lineup={@lineup}/>
      }
    </tabs.Panel>
  </main>
}
