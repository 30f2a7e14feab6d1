// Drawings of the townspeople.
import ../rules/town { Person }

table skin(person: Person) -> Literal {
  :barnaby or :winnie => "#f9d7bd"
  :odile or :gus      => "#efbd98"
  :kit or :marisol    => "#d39a6c"
  :prudence or :idris => "#a66c47"
}

fn mouth(joy: Int) -> Text {
  if joy > 0 { "M-5 5q5 7 10 0" } else if joy < 0 { "M-4 8.5q4-5 8 0" } else { "M-3 7q3 1 6 0" }
}

// A head, centered on the origin. Its mouth shows how the day is going.
pub view Head(person: Person, joy: Int) {
  <g class="head">
    <Hair person={person}/>
    <circle r="13" fill={skin(person)}/>
    <path class="eyes" d="M-4.5 0v1M4.5 0v1"/>
    <path class="mouth" d={mouth(joy)}/>
    <Hat person={person}/>
  </g>
}

view Hair(person: Person) {
  match person {
    :odile => <rect x="-16" y="-10" width="32" height="21" rx="8" fill="#8c3f1d"/>
    :kit => <rect x="-15" y="-12" width="30" height="17" rx="7" fill="#2c2230"/>
    :prudence => <ellipse cy="-1" rx="18" ry="13" fill="#2c2230"/>
    :marisol => <path d="M-15-6h30l2 22q-5 4-9-2h-16q-4 6-9 2z" fill="#3d2620"/>
    :winnie => <circle cy="-17" r="7" fill="#e9e6ef"/>
    :idris => <path
      d="M-13 2l-7-7 6-2-5-9 9 1 1-9 6 5 5-7 4 8 9-4-2 8 8 3-7 5 4 6z"
      fill="#2c2230"
    />
    :gus => <rect x="-15.5" y="-6" width="31" height="11" rx="5" fill="#6b3a1f"/>
    :barnaby => <rect x="-15" y="-8" width="30" height="10" rx="4" fill="#d9822b"/>
  }
}

view Hat(person: Person) {
  match person {
    :odile => <path
      d="M-10-8v-7a6.5 6.5 0 1 1 4-11a7 7 0 0 1 12 0a6.5 6.5 0 1 1 4 11v7z"
      fill="#fffdf7"
    />
    :barnaby => {
      <path d="M-12-7l-3-9q15-7 30 0l-3 9z" fill={person.color}/>
      <path d="M-13-7h26q-13 6-26 0" fill="#2c2230"/>
      <circle cy="-13" r="2.2" fill="#fffdf7" stroke="none"/>
    }
    :kit => <path d="M-17-5q-1-13 17-13l2-4 1 4q14 3 11 9q-16-2-31 4" fill={person.color}/>
    :prudence => {
      <path d="M-21-7q8-4 11-11q10-8 20 0q3 7 11 11q-21 2-42 0" fill={person.color}/>
      <path d="M3-12q0-15 13-16q0 12-13 16" fill="#fffdf7"/>
    }
    :winnie => {
      <path d="M-14 1a14 15 0 1 1 28 0q-4-8-14-10q-10 2-14 10" fill="#e9e6ef"/>
      <circle cx="-4.8" cy="0.5" r="4" fill="#ffffff44"/>
      <circle cx="4.8" cy="0.5" r="4" fill="#ffffff44"/>
    }
    :gus => <path
      d="M0 3q-5-2-7 2l-4-1q3 6 11 1q8 5 11-1l-4 1q-2-4-7-2"
      fill="#6b3a1f"
      stroke="none"
    />
    :marisol => {
      <circle cy="-20" r="3.5" fill="#fffdf7"/>
      <path d="M-13-7a13 12 0 0 1 26 0z" fill={person.color}/>
      <rect x="-14" y="-10" width="28" height="5" rx="2.5" fill="#fffdf7"/>
    }
    :idris => {
      <circle cx="-5.5" cy="-9" r="4.8" fill="#bfe8f2"/>
      <circle cx="5.5" cy="-9" r="4.8" fill="#bfe8f2"/>
    }
  }
}

// A whole person, standing on the origin.
pub view Figure(person: Person, joy: Int) {
  <g class="figure">
    <path class="legs" d="M-4-10v9h-3M4-10v9h3"/>
    <path d="M-12-8q-1-23 12-23t12 23z" fill={person.color}/>
    <circle cx="-13" cy="-15" r="3" fill={skin(person)}/>
    <circle cx="13" cy="-15" r="3" fill={skin(person)}/>
    <g transform="translate(0 -40)"><Head person={person} joy={joy}/></g>
  </g>
}

// A head to set beside some text.
pub view Portrait(person: Person, joy: Int = 0) {
  <svg class="portrait" viewBox="-23 -30 46 48" aria-hidden="true">
    <Head person={person} joy={joy}/>
  </svg>
}

// The luck itself, centered on the origin.
pub view Clover() {
  <g class="clover">
    for leaf in 0..4 {
      <path transform="rotate({45 + leaf * 90})" d="M0 0C-9-6-5-13 0-9C5-13 9-6 0 0"/>
    }
  </g>
}
