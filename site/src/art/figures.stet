// The neighbors from head to toe.
import ../rules/habits { Resident }
import ./faces { Head, Mood }

const gown = "M-16 26Q-34 32-35 60L-42 128H42L35 60Q34 32 16 26z"
const jacket = "M-16 26Q-31 30-32 56L-31 104H31L32 56Q31 30 16 26z"

pub view Figure(resident: Resident, mood: Mood = :prim, is_in_pajamas: Bool = false) {
  <svg
    class="figure {resident.name} {mood.name}"
    class.pajamas={is_in_pajamas}
    viewBox="-65 -64 130 228"
    aria-hidden="true"
  >
    <g class="left"><Leg/></g>
    <g class="right" transform="scale(-1 1)"><Leg/></g>
    if is_in_pajamas { <Pajamas/> } else { <DayClothes resident={resident}/> }
    <g class="left"><Arm/></g>
    <g class="right" transform="scale(-1 1)"><Arm/></g>
    <g class="neck"><Head resident={resident} mood={mood}/></g>
  </svg>
}

view Leg() {
  <g class="leg">
    <path class="cloth" d="M-25 96L-21 148H-6L-2 96z"/>
    <path class="boot" d="M-5 148V160H-12V157L-20 160H-35Q-37 150-21 148z"/>
  </g>
}

view Arm() {
  <g class="arm">
    <circle class="hand" cx="-38" cy="94" r="7"/>
    <path class="cloth" d="M-22 32Q-36 30-40 52L-46 88L-30 90L-22 48"/>
  </g>
}

view Pajamas() {
  <path class="cloth" d={jacket}/>
  <path class="white" d="M0 46L-17 26L-22 38L-10 50zM0 46L17 26L22 38L10 50zM-4 46h8v58h-8z"/>
  <path stroke-width="4" d="M0 60h0M0 76h0M0 92h0"/>
}

// The cloth that pajamas are cut from. Whatever shows them draws this once.
pub view Flannels() {
  <svg class="flannels" aria-hidden="true">
    for resident in Resident.all {
      <pattern
        id="flannel-{resident.name}"
        class={resident.name}
        width="12"
        height="12"
        patternUnits="userSpaceOnUse"
      >
        <rect class="dyed" width="12" height="12"/>
        if Int(resident) % 2 == 0 {
          <rect class="white" width="5" height="12"/>
        } else {
          <circle class="white" cx="6" cy="6" r="2.8"/>
        }
      </pattern>
    }
  </svg>
}

view DayClothes(resident: Resident) {
  <path
    class="cloth"
    d={if resident is :admiral | :auditor | :undertaker { jacket } else { gown }}
  />
  match resident {
    :judge => <path
      class="white"
      d="M-17 26L-20 128H-10L-8 28zM17 26L20 128H10L8 28zM0 28L-7 56H7z"
    />
    :undertaker => {
      <path class="white" d="M-13 26L0 66L13 26z"/>
      <path class="pink" d="M-10 32l20 9v-9l-20 9z"/>
    }
    :headmistress => {
      <path class="white" d="M0 30q-10 16-20 0zM0 30q10 16 20 0z"/>
      <path d="M-36 80H36M-18 80l-4 48M0 80v48M18 80l4 48"/>
    }
    :dentist => {
      <path d="M-12 28L-2 52V128M12 28L-2 52M10 76V62M16 76V58l3-2"/>
      <path class="pink" d="M6 74h16v16h-16z"/>
    }
    :admiral => {
      <path class="pink" d="M-24 32L31 92V78L-15 26z"/>
      <path
        class="yellow"
        d="M-31 88h62v8h-62zM14 44a5 5 0 1 0 .1 0zM-42 36q6-14 24-9l-2 7zM42 36q-6-14-24-9l2 7z"
      />
    }
    :bishop => <path class="yellow" d="M-17 26L-19 112H-6L-5 28zM17 26L19 112H6L5 28z"/>
    :librarian => {
      <path class="white" d="M-13 26L0 52L13 26z"/>
      <path class="pink" d="M-17 64l30-5l6 36l-30 5zM-8 72l16-3"/>
    }
    :auditor => {
      <path class="white" d="M-14 26L0 72L14 26z"/>
      <path class="pink" d="M-3 30h6l3 26l-6 10l-6-10zM0 72V104"/>
    }
  }
}
