// The town without its people. Only the light changes as the day goes by.
import ../rules/clock { Hour, last_hour }

pub const width = 960
pub const height = 500

// `shade` is how much of the night lies over the land.
table Light | sky: Literal | horizon: Literal | shade: F64 {
  dawn      | "#a9d3ea"    | "#ffe6c4"        | 0.0
  daylight  | "#86c5ec"    | "#e0f3f8"        | 0.0
  late      | "#93b9e0"    | "#ffdf9e"        | 0.05
  sunset    | "#7b78bb"    | "#ffa877"        | 0.18
  dusk      | "#38397c"    | "#b76d96"        | 0.34
  night     | "#151a45"    | "#383b7d"        | 0.5
}

table light_at(hour: Hour) -> Light {
  0..=1  => :dawn
  2..=8  => :daylight
  9..=10 => :late
  11     => :sunset
  12     => :dusk
  else   => :night
}

const trees = [
  (22, 196), (292, 200), (336, 186), (640, 192), (672, 206), (936, 200), (44, 396), (86, 366),
  (432, 410),
]

const stars = [
  (60, 30), (130, 62), (235, 24), (330, 70), (395, 28), (590, 50), (665, 20), (725, 66), (905, 84),
  (930, 26),
]

const windows = [
  (102, 128), (178, 128), (392, 166), (548, 166), (748, 126), (852, 126), (748, 180), (852, 180),
  (888, 296),
]

pub view Scenery(hour: Hour) {
  live light = light_at(hour)

  <g class="scenery" class.dark-out={@light.shade > 0.1} aria-hidden="true">
    <Sky hour={hour} light={@light}/>
    <Land/>
    <g class="outlined">
      for i, (x, y) in trees key i { <Tree x={x} y={y}/> }
      <Bakery/>
      <Playhouse/>
      <Inn/>
      <Bandstand/>
      <Harbor/>
      <Signposts/>
    </g>
    <rect class="shade" width={width} height={height} style.opacity={@light.shade}/>
    for i, (x, y) in windows key i {
      <path class="window outlined" d="M{x} {y}h20v22h-20zm10 0v22m-10-11h20"/>
    }
  </g>
}

view Sky(hour: Hour, light: Light) {
  live sun_x = 50 + hour * 78
  live sun_y = 24 + (hour - 5) * (hour - 5) * 2 + max(hour - 11, 0) * 60

  <linearGradient id="sky" x2="0" y2="1">
    <stop offset="0" style.stop-color={light.sky}/>
    <stop offset="1" style.stop-color={light.horizon}/>
  </linearGradient>
  <rect width={width} height="170" fill="url(#sky)"/>
  <circle class="sun" r="20" style.translate="{@sun_x}px {@sun_y}px"/>
  <g class="clouds" style.translate="{hour * 9}px 0">
    <path d="M230 58a12 12 0 0 1 10-19a19 19 0 0 1 35-3a12 12 0 0 1 17 22z"/>
    <path d="M600 78a10 10 0 0 1 8-16a16 16 0 0 1 30-2a10 10 0 0 1 14 18z"/>
  </g>
  <g class="night-sky" class.risen={hour >= last_hour - 2}>
    <path d="M290 26a20 20 0 1 0 20 28a17 17 0 0 1-20-28"/>
    for i, (x, y) in stars key i { <circle cx={x} cy={y} r="1.8"/> }
  </g>
}

view Land() {
  <path d="M0 128q110-50 260-6t330-8t370 4v100H0z" fill="#a9cba6"/>
  <path d="M0 160q180-36 340-6t330-8t290 6V500H0z" fill="#b7d68c"/>
  <ellipse cx="235" cy="432" rx="215" ry="60" fill="#9cc773"/>
  <path class="road" d="M-20 258q250-12 500-4t500-2"/>
  <path class="road lane" d="M480 260q34 70 4 120t-70 74M490 366q8 70 70 88"/>
  <path d="M520 500q10-110 110-146t330-40v186z" fill="#f0dfb2"/>
  <path d="M548 500q6-100 96-130t316-36v166z" fill="#6db7cf"/>
  <path
    class="waves"
    d="M640 404q8-7 16 0t16 0M800 372q8-7 16 0t16 0M900 440q8-7 16 0t16 0M890 484q8-7 16 0t16 0"
  />
  <path
    class="flowers"
    d="M30 462h0M48 478h0M130 326h0M146 336h0M326 304h0M456 316h0M446 482h0M534 352h0M790 304h0"
  />
}

view Tree(x: Int, y: Int) {
  <g transform="translate({x} {y})">
    <path d="M-3 0v-20h6v20z" fill="#8a5c3b"/>
    <path d="M-12-14a12 12 0 0 1-4-22a16 16 0 0 1 32 0a12 12 0 0 1-4 22z" fill="#6aa95f"/>
  </g>
}

view Bakery() {
  <g transform="translate(150 222)">
    <path d="M36-150h16v34H36z" fill="#b5583c"/>
    <path d="M-68 0v-106H68V0z" fill="#fbe3c0"/>
    <path d="M-78-104l22-36H56l22 36z" fill="#d4704a"/>
    <ellipse cy="-83" rx="16" ry="9" fill="#dfa05a"/>
    <path d="M-8-86l3 6M-1-87l3 7M6-86l3 6"/>
    <path d="M-58-50H12v36h-70z" fill="#fff6da"/>
    <path
      d="M-52-14a9 10 0 0 1 18 0zM-32-14a9 14 0 0 1 18 0zM-12-14a9 10 0 0 1 18 0z"
      fill="#dfa05a"
    />
    <path d="M26 0v-50h30V0z" fill="#b5583c"/>
    for stripe in 0..8 {
      <path
        d="M{stripe * 18 - 72}-64h18v12a9 8 0 0 1-18 0z"
        fill={if stripe % 2 == 0 { "#e0662f" } else { "#fffdf7" }}
      />
    }
  </g>
}

view Playhouse() {
  <g transform="translate(480 218)">
    <path d="M0-150v-28l24 7-24 7" fill="#d2478f"/>
    <path d="M-100 0v-84h200V0z" fill="#e9c3c9"/>
    <path d="M-62 0v-108H62V0z" fill="#f8e6e0"/>
    <path d="M-76-106L0-152l76 46z" fill="#a8506f"/>
    <path d="M-32 0v-50a32 30 0 0 1 64 0V0z" fill="#47263e"/>
    <path d="M-32 0v-50a32 30 0 0 1 64 0V0H22q4-30-22-78Q-26-30-22 0z" fill="#c93b55"/>
    <path d="M-56 0v-92h13V0zM43 0v-92h13V0zM-104-84h42v-8h-42zM62-84h42v-8H62z" fill="#fffdf7"/>
  </g>
}

view Inn() {
  <g transform="translate(810 220)">
    <path d="M-56-158h16v34h-16z" fill="#9b8b80"/>
    <path d="M-78 0v-108H78V0z" fill="#fff5df"/>
    <path class="beams" d="M-77-58H77M-28-106V-1M28-106V-1"/>
    <path d="M-90-102q8-42 30-44H60q22 2 30 44z" fill="#cfa556"/>
    <path d="M-16 0v-32a16 16 0 0 1 32 0V0z" fill="#3f7155"/>
    <path class="horseshoe" d="M-7-92a12 13 0 1 0 14 0"/>
  </g>
}

view Bandstand() {
  <g transform="translate(235 412)">
    <path
      d="M-52-10v-54h6v54zM-19-10v-54h6v54zM13-10v-54h6v54zM46-10v-54h6v54zM-52-28H52v4H-52z"
      fill="#fffdf7"
    />
    <path d="M-62 0v-12H62V0z" fill="#e5d3b0"/>
    <path d="M-70-60q50-14 70-42q20 28 70 42z" fill="#3f8f7d"/>
    <circle cy="-104" r="11" fill="#fffdf7"/>
    <path d="M0-111v7l5 3" fill="none"/>
  </g>
}

view Harbor() {
  <path d="M856 400q6-22 42-22t46 22z" fill="#9a9aa5"/>
  <path d="M876 386l8-66h28l8 66z" fill="#fffdf7"/>
  <path d="M879 362l2-18h34l2 18zM882 296l16-16 16 16zM880 318h36v5h-36z" fill="#d1504a"/>
  <g class="boat">
    <path d="M722 386v-88l46 80h-46M716 312l-36 66h36z" fill="#fffdf7"/>
    <path d="M668 386h110l-18 22h-76z" fill="#d1504a"/>
  </g>
  <path d="M600 470h9v24h-9zM720 470h9v24h-9zM846 470h9v24h-9z" fill="#8a5c3b"/>
  <path d="M556 440h312l6 34H548z" fill="#d9b583"/>
}

view Signposts() {
  <path d="M373 340h6v34h-6zM597 328h6v32h-6z" fill="#8a5c3b"/>
}
