// The neighbors' heads. Each is drawn around the origin, and is about 60 units wide.
import ../rules/habits { Resident }

pub type Mood = prim | outraged | beaming

pub view Portrait(resident: Resident, mood: Mood = :prim) {
  <svg class="portrait" viewBox="-46 -56 92 92" aria-hidden="true">
    <Head resident={resident} mood={mood}/>
  </svg>
}

pub view Head(resident: Resident, mood: Mood) {
  <g class="head {resident.name}">
    <BehindHead resident={resident}/>
    <path class="skin" d="M-24-5a6 7 0 1 0 0 13M24-5a6 7 0 1 1 0 13"/>
    <ellipse class="skin" rx="25" ry="28"/>
    <circle class="cheek" cx="-14" cy="10" r="6"/>
    <circle class="cheek" cx="17" cy="10" r="6"/>
    <path d="M1-1l4 9h-6"/>
    <Expression mood={mood}/>
    <Trimmings resident={resident}/>
  </g>
}

view Expression(mood: Mood) {
  match mood {
    :prim => {
      <path d="M-15-5h10M5-5h10M-14-11l8-1M6-14q5-2 9 1M-6 19q6-3 12 0"/>
      <path class="eyes" d="M-8-3h0M12-3h0"/>
    }
    :outraged => {
      <path d="M-16-14l11 5M16-14l-11 5"/>
      <path class="eyes" d="M-10-4v2M10-4v2"/>
      <ellipse class="ink" cy="19" rx="4.5" ry="5"/>
    }
    :beaming => {
      <path d="M-15-2q5-7 10 0M5-2q5-7 10 0"/>
      <path class="white" d="M-10 14h20q-2 10-10 10t-10-10z"/>
    }
  }
}

view BehindHead(resident: Resident) {
  match resident {
    :judge => <path
      class="white"
      d="M-26-20a8 8 0 0 0-6 13a8 8 0 0 0-1 14a8 8 0 0 0 0 14a9 9 0 1 0 15 6H18a9 9 0 1 0 15-6a8 8 0 0 0 0-14a8 8 0 0 0-1-14a8 8 0 0 0-6-13z"
    />
    :headmistress => {
      <path d="M-22-48l44 12"/>
      <circle class="purple" cy="-38" r="13"/>
    }
    :librarian => <path
      class="ink"
      d="M-24 20a12 12 0 0 1-11-19a13 13 0 0 1 4-23a14 14 0 0 1 19-13a15 15 0 0 1 24 0a14 14 0 0 1 19 13a13 13 0 0 1 4 23a12 12 0 0 1-11 19z"
    />
    :dentist => <path class="orange" d="M-33 24C-40-50 40-50 33 24z"/>
    else => {}
  }
}

view Trimmings(resident: Resident) {
  match resident {
    :judge => {
      <path class="white" d="M-27-12C-32-44 32-44 27-12Q0-26-27-12z"/>
      <path d="M-14-29q-4 4 0 7M0-32q-4 5 0 9M14-29q-4 4 0 7"/>
    }
    :undertaker => {
      <path class="ink" d="M-20-20l-3-36h46l-3 36h13v3h-66v-3z"/>
      <path class="purple" d="M-21-31h42l-1 10h-40z"/>
      <path d="M-13 3q3 2 6 0M8 3q3 2 6 0"/>
    }
    :headmistress => {
      <path class="purple" d="M-26-4C-32-40 32-40 26-4Q16-20 0-22Q-16-20-26-4z"/>
      <path class="glasses" d="M-22-9l19 2q0 11-9 10t-10-12zM22-9l-19 2q0 11 9 10t10-12zM-3-5h6"/>
    }
    :dentist => {
      <path class="orange" d="M-26-8C-26-38 26-38 26-8L20-18H-20z"/>
      <path class="blue" d="M-26-19q26-12 52 0l-3-6q-23-10-46 0z"/>
      <circle class="white" cx="7" cy="-29" r="11"/>
      <circle class="blue" cx="7" cy="-29" r="3"/>
    }
    :admiral => {
      <path class="blue" d="M-44-14Q-30-24-22-38Q0-58 22-38Q30-24 44-14Q0-24-44-14z"/>
      <circle class="yellow" cy="-34" r="7"/>
      <path
        class="white"
        d="M0 9C-12 4-18 16-30 7C-28 22-8 20 0 13C8 20 28 22 30 7C18 16 12 4 0 9z"
      />
    }
    :bishop => {
      <path class="white" d="M-21-17Q-32-42 0-60Q32-42 21-17z"/>
      <path class="yellow" d="M-4-49h8v8h8v8h-8v16h-8v-16h-8v-8h8z"/>
      <path d="M-11 31q11 6 22 0"/>
    }
    :librarian => {
      <path class="pink" d="M-26-12Q-22-32 0-32T26-12Q0-28-26-12z"/>
      <path class="glasses" d="M-2-3a9 9 0 1 0 0 .1zM2-3a9 9 0 1 1 0 .1z"/>
      <path class="yellow" d="M-27 9a4 4 0 1 0 .1 0zM27 9a4 4 0 1 0 .1 0z"/>
    }
    :auditor => {
      <path
        class="purple"
        d="M-22-21C-24-54 24-54 22-21q8 1 11-4q2 8-10 8h-46q-12 0-10-8q3 5 11 4z"
      />
      <path class="yellow" d="M-22-28h44v7h-44z"/>
      <path d="M-2 11q-8 3-12-1M2 11q8 3 12-1"/>
    }
  }
}
