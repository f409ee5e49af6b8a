// The things that sound prints: shoes, creaks and a purring cat.
import ../rules/floor { Step, Tile }
import ../rules/footprints { Footprint }
import ../rules/habits { Tread }
import ./grid

// This is a right shoe, pointing up. Both inks use the same outline, so that a good step
// overprints.
const sole = "M-2-32C9-32 16-20 16-9C16-1 13 5 11 10H-9C-11 3-15-3-15-12C-15-23-11-32-2-32Z"
const heel = "M-10 15H11V23C11 30 6 33 0 33C-6 33-10 30-10 23Z"

const swerve_distance = 22

fn facing(step: Step) -> Text { "{grid.at(step.tile)} rotate({step.heading.degrees})" }

// Odd steps are made with the left foot.
fn foot(number: Int) -> Str {
  if number % 2 == 1 { "scale(-1 1) translate(4)" } else { "translate(4)" }
}

fn swerve(print: Footprint) -> Text {
  lean = if print.slips.has(:swerve_left) {
    -1
  } else if print.slips.has(:swerve_right) {
    1
  } else {
    0
  }

  "translate({lean * swerve_distance}) rotate({lean * 7})"
}

pub view BluePrint(step: Step, number: Int, label: Str) {
  <g class="blue-print">
    <path class="blue" d="{sole}{heel}" transform="{facing(step)} {foot(number)}"/>
    <text class="count" class.first={number == 1} transform={grid.at(step.tile)} x="-45" y="-31">
      {label}
    </text>
  </g>
}

pub view PinkPrint(print: Footprint, number: Int, tread: Tread) {
  <g class="pink-print" data-step={number} transform={facing(print.step)}>
    <g class="shoe" transform="{swerve(print)} {foot(number)}">
      if print.slips.has(:drag) {
        <g class="drag">
          for skid in [9, 18, 27] {
            <path
              class="pink"
              d={heel}
              transform="translate(0 {skid})"
              fill-opacity="{120 - skid * 3}%"
            />
          }
        </g>
      }
      if print.slips.has(:double_tap) {
        <g class="double-tap" transform="translate(0 -21)">
          <path class="pink" d={sole}/>
          <path class="sparks" d="M-20-26l-9-6M20-26l9-6M-22-13h-10M23-13h10"/>
        </g>
      }
      <path class="pink" d={sole}/>
      if print.slips.has(:tiptoe) {
        <path class="tiptoe" d={heel} transform="translate(0 -4) scale(1.25)"/>
      } else {
        <path class="pink" d={heel}/>
      }
      <Treads tread={tread}/>
    </g>
  </g>
}

pub view PerfectPrint() { <path class="perfect" d="{sole}{heel}"/> }

table tread_path(tread: Tread) -> Str {
  :ribbed  => "M-7-21H6M-9-13H10M-7-5H10M-4 3H7"
  :studded => "M-1-23h0M-7-13h0M8-13h0M-4-1h0M7-1h0"
  :ringed  => "M.5-20a8.5 8.5 0 1 0 .1 0Z"
}

view Treads(tread: Tread) { <path class="tread {tread.name}" d={tread_path(tread)}/> }

// A sole by itself, to set beside a name.
pub view Sole(tread: Tread) {
  <svg class="sole" viewBox="-17 -34 35 46" role="img" aria-label="{tread.name} sole">
    <path d={sole}/>
    <Treads tread={tread}/>
  </svg>
}

pub view Trail(steps: List<Step>) {
  <polyline class="trail" points={steps.map(step => grid.middle(step.tile)).join(" ")}/>
}

pub view Creak(spot: Tile) {
  <g class="creak" transform={grid.at(spot)}>
    <path d="M0-48L10-34L27-42L28-25L46-22L37-7L49 5L34 13L39 30L21 29L15 46L1 35L-13 47L-19 30L-38 33L-33 15L-49 7L-37-5L-46-20L-28-24L-27-42L-11-34Z"/>
    <text x="47" y="47">"creak"</text>
  </g>
}

pub view Cat(spot: Tile) {
  <g class="cat" style.translate="{spot.column * grid.size}px {spot.row * grid.size}px">
    <g transform="translate(50 52)">
      <circle class="purr" r="44"/>
      <path class="tail" d="M18 26C44 30 44 4 33-2"/>
      <path class="fur" d="M-22 31C-32 16-24-2-12-6H8C22 0 30 18 21 31Z"/>
      <path class="fur" d="M-24-14L-25-38L-11-29H4L17-38L17-14C17 6-24 6-24-14Z"/>
      <path
        class="whiskers"
        d="M-17-16q4 4 8 0M2-16q4 4 8 0M-5-8l1.5 2l1.5-2M-20-8l-13-2M-20-4l-12 4M13-8l13-2M13-4l12 4M-8 30V17M2 30V17M-4-28v6"
      />
    </g>
  </g>
}

pub view Paw(spot: Tile, is_chosen: Bool) {
  <g class="paw" class.chosen={is_chosen} transform={grid.at(spot)}>
    <circle r="40"/>
    <path d="M0-3Q10-3 17 12Q18 24 0 19Q-18 24-17 12Q-10-3 0-3zM-21-13a6 8 0 1 0 .1 0zM-8-25a6 8 0 1 0 .1 0zM8-25a6 8 0 1 0 .1 0zM21-13a6 8 0 1 0 .1 0z"/>
  </g>
}

// The ceiling prints your own noise too.
pub view Thump(spot: Tile) {
  <g class="thump" transform={grid.at(spot)}>
    for radius in [22, 48, 74] { <circle r={radius} stroke-width={16 - radius / 6}/> }
  </g>
}

// The fills that other drawings refer to. The page draws this once.
pub view Patterns() {
  <svg class="patterns" aria-hidden="true">
    <pattern
      id="blue-grain"
      width="17"
      height="19"
      patternUnits="userSpaceOnUse"
      patternTransform="rotate(23)"
    >
      <rect class="ground" width="17" height="19"/>
      <path
        class="specks"
        d="M2 2h0M8 1h0M13 4h0M5 6h.6M10 8h0M15 10h0M2 11h0M7 12h0M12 14v.7M4 16h0M9 17h0M15 17h0"
      />
    </pattern>
  </svg>
}
