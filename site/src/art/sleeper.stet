// You, wide awake.
pub view Sleeper() {
  <svg class="sleeper" viewBox="0 0 170 70" aria-hidden="true">
    <path class="frame" d="M5 68V10M165 68V30M5 60H165"/>
    <rect class="white" x="10" y="38" width="56" height="19" rx="9"/>
    <circle class="skin" cx="46" cy="32" r="18"/>
    <path class="pink" d="M39 14Q12 8 13 40Q20 34 25 33Q27 42 33 45Q29 28 39 14z"/>
    <circle class="yellow" cx="14" cy="43" r="5"/>
    <circle class="white" cx="44" cy="25" r="6"/>
    <circle class="white" cx="56" cy="23" r="6"/>
    <path class="pupils" d="M45 22h0M57 20h0"/>
    <path class="skin" d="M143 40q-2-20 5-20t3 20zM151 42q1-19 7-18t0 22z"/>
    <path class="blue" d="M46 57Q46 38 66 32Q95 22 116 34T161 38V57z"/>
    <path
      class="quilting"
      d="M70 34L60 55M88 30L78 55M105 32L96 55M121 39L114 55M138 42L132 55M155 42L150 55"
    />
  </svg>
}
