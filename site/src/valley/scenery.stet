// Everything in the valley that holds still. Its colors are in scenery.css.
import ../rules/sight { Crag, Point, valley_height, valley_width }
import ./shapes { far_below, far_east, far_west }

pub view Scenery(crags: [Crag], clearings: [Point], is_dawn: Bool) {
  <svg class.dawn={is_dawn} viewBox="0 0 {valley_width} {valley_height}" aria-hidden="true">
    <Sky/>
    <path class="far-range" d={shapes.skyline(3, 265)}/>
    <path class="near-range" d={shapes.skyline(8, 315)}/>
    for hill in 0..shapes.hill_count { <Hill hill={hill} clearings={clearings}/> }
    <Ridges crags={crags}/>
    <Lake/>
    <path
      class="near-shore"
      d="M{far_west} 1040H0Q400 1130 800 1125T1600 1040H{far_east}V{far_below}H{far_west}Z"
    />
    <path class="near-shore" d={shapes.near_pines()}/>
  </svg>
}

view Sky() {
  <linearGradient id="sky" gradientUnits="userSpaceOnUse" x1="0" y1="-250" x2="0" y2="300">
    <stop class="zenith" offset="0"/>
    <stop class="mid-sky" offset="0.6"/>
    <stop class="horizon" offset="1"/>
  </linearGradient>
  <radialGradient id="haze">
    <stop offset="0" stop-color="#b9ccff" stop-opacity="0.3"/>
    <stop offset="0.4" stop-color="#b9ccff" stop-opacity="0.1"/>
    <stop offset="1" stop-color="#b9ccff" stop-opacity="0"/>
  </radialGradient>
  <path fill="url(#sky)" d="M{far_west} -2000H{far_east}V700H{far_west}Z"/>
  <ellipse
    fill="url(#haze)"
    rx="900"
    ry="130"
    transform="translate(1150 -20) rotate(-32)"
    opacity="0.7"
  />
  <path class="stars" stroke-width="1.6" opacity="0.55" d={shapes.stars(1, 1100)}/>
  <path class="stars" stroke-width="3" d={shapes.stars(2, 160)}/>
  <g class="moves-with-moon">
    <circle fill="url(#haze)" cx="430" cy="50" r="260"/>
    <circle class="moon" cx="430" cy="50" r="42"/>
    <circle class="crater" cx="417" cy="39" r="10"/>
    <circle class="crater" cx="445" cy="58" r="7"/>
    <circle class="crater" cx="424" cy="71" r="5"/>
  </g>
}

view Hill(hill: Int, clearings: [Point]) {
  live lightness = 22 - hill * 2
  live hue = 220 - hill * 5

  <linearGradient id="hill-{hill}" x1="0" y1="0" x2="0" y2="1">
    <stop offset="0" stop-color="hsl({@hue} 45% {@lightness - 3}%)"/>
    <stop offset="0.4" stop-color="hsl({@hue} 42% {@lightness - 1}%)"/>
    <stop offset="0.85" stop-color="hsl({@hue} 36% {@lightness + 8}%)"/>
  </linearGradient>
  <path class="hill" fill="url(#hill-{hill})" d={shapes.hillside(hill)}/>
  <path class="grass" d={shapes.grass(hill)}/>
  <path fill="hsl({@hue} 48% {@lightness - 6}%)" d={shapes.forest(hill, clearings)}/>
}

// Each face darkens toward its foot, so that the next crag stands out against it.
view Ridges(crags: [Crag]) {
  <linearGradient id="shade" x1="0" y1="0" x2="0" y2="1">
    <stop offset="0" stop-color="#2b355c"/>
    <stop offset="1" stop-color="#111a2e"/>
  </linearGradient>
  <linearGradient id="moonlight" x1="0" y1="0" x2="0" y2="1">
    <stop offset="0" stop-color="#6474a6"/>
    <stop offset="1" stop-color="#273655"/>
  </linearGradient>
  for i, crag in crags key i {
    <path class="crag" fill="url(#shade)" d={shapes.outline(crag)}/>
    <path fill="url(#moonlight)" d={shapes.moonlit_face(crag)}/>
    <path class="gully" d={shapes.gully(crag)}/>
    <path class="summit" d={shapes.summit(crag)}/>
    <path class="scrub" d={shapes.pines_below(crag)}/>
  }
}

view Lake() {
  <path class="lake" d="M-200 1200V1040Q200 985 480 965T900 950T1300 985T1800 1040V1200Z"/>
  <path
    class="ripples moves-with-moon"
    d="M405 985h50M385 998h70m10 0h18M410 1012h64M372 1026h34m14 0h58M398 1042h60M420 1058h36"
  />
  <path
    class="ripples"
    opacity="0.3"
    d="M640 990h70M760 1050h110M900 985h50M1030 1037h130M600 1085h80M960 1090h60"
  />

  // A canoe is moored at the dock, and something that no rumor mentions swims by.
  <path
    class="silhouette"
    d="M770 948h16l10 40h-3v8h-3v-8h-24v8h-3v-8h-3zM802 976q26 7 52 0q-3 10-12 10h-28q-9 0-12-10z"
  />
  <path class="serpent" d="M1062 1032q7-15 14 0M1086 1032q9-19 18 0M1116 1032q5-8 2-16t8-7"/>
}
