// Your landing, dressed for the show.
import ../art/ink
import ../rules/floor { tile }

pub view Scenery() {
  <svg
    viewBox="0 0 1200 500"
    role="img"
    aria-label="Your landing, hung with bunting. Madame Zizi is at the piano, and the cat is on it."
  >
    <rect class="wall" width="1200" height="500"/>
    for x in 0..1200 by 60 { <rect class="stripe" x={x} width="30" height="290"/> }
    <rect class="dado" y="290" width="1200" height="90"/>
    <rect class="boards" y="380" width="1200" height="120"/>
    <path class="seams" d="M0 402H1200M0 430H1200M0 464H1200"/>
    <ellipse class="lamplight" cx="700" cy="440" rx="490" ry="44"/>
    <g class="drawn">
      <path d="M0 290H1200M0 380H1200"/>
      <Door x={370} number="3A"/>
      <Door x={910} number="YOU"/>
      <Moonlight/>
      <Accompanist/>
      for x in [0, 400, 800] { <Bunting x={x}/> }
    </g>
    <g transform="translate(2 160)"><ink.Cat spot={tile(0, 0)}/></g>
    for step in 0..18 {
      <g
        class="tap"
        style.animation-delay="{step * 250}ms"
        transform="translate({270 + step * 52} {470 + step % 2 * 15}) rotate(90) scale(0.5)"
      >
        <ink.PerfectPrint/>
      </g>
    }
  </svg>
}

view Door(x: Int, number: Str) {
  <g transform="translate({x} 110)">
    <rect class="purple" width="130" height="270"/>
    <path d="M18 70h38v80h-38zM74 70h38v80h-38zM18 170h38v80h-38zM74 170h38v80h-38z"/>
    <rect class="yellow" x="35" y="22" width="60" height="28" rx="14"/>
    <text x="65" y="42">{number}</text>
  </g>
}

view Moonlight() {
  <g transform="translate(705 90)">
    <path class="ink" d="M-80 170V80a80 80 0 0 1 160 0v90z"/>
    <path class="yellow" d="M38 26a22 22 0 1 0 20 32a19 19 0 0 1-20-32z"/>
    <path
      class="panes"
      d="M0 0V170M-80 80H80M-40 40h0M-22 62h0M-56 66h0M-80 170V80a80 80 0 0 1 160 0v90z"
    />
  </g>
}

view Bunting(x: Int) {
  <g class="bunting" transform="translate({x})">
    <path d="M0 4Q200 84 400 4"/>
    for along in 25..400 by 50 {
      // The flags hang along the string's parabola.
      sag = 4 + along * (400 - along) / 1000
      <polygon
        points="-19,0 19,0 0,42"
        transform="translate({along} {sag}) rotate({(200 - along) / 9})"
      />
    }
  </g>
}

// Madame Zizi, in profile at an upright piano.
view Accompanist() {
  <path class="ink" d="M14 244H88V334h40v22h-8v88h-10v-88H88v88H14z"/>
  <path class="white" d="M88 326h36v8h-36z"/>
  <path class="purple" d="M168 384h56v12h-22v40l16 8h-44l16-8v-40h-22z"/>
  <g class="madame">
    <path
      class="blue"
      d="M182 286Q216 280 218 330L222 386L172 390L166 434H130L140 372Q146 356 176 354z"
    />
    <path class="skin" d="M192 302L164 328L112 326q-6-8 4-11L160 316L184 294z"/>
    <path class="pink" d="M196 226C186 190 206 160 240 160C224 176 232 206 196 226z"/>
    <path class="skin" d="M170 246l-7 14l7 3a24 24 0 1 0 0-17z"/>
    <path class="blue" d="M168 244C160 204 232 204 218 262Q196 238 168 244z"/>
    <circle class="yellow" cx="176" cy="232" r="6"/>
    <circle class="yellow" cx="203" cy="270" r="5"/>
    <path d="M174 252q5 4 10 0M173 268q6 4 12-1"/>
    <path class="boa" d="M178 284Q200 298 214 282Q232 320 226 366"/>
  </g>
  <path class="ink" d="M158 434v10h-38q0-9 14-10z"/>
}
