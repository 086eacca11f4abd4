// The hall itself: its floor, its stage, and the window and the door that the sides are named for.
import ./cast { person }

// The hall runs on below its usual picture, which is 320 high, for when that's stretched.
const length = 640

pub view Scenery() {
  <defs>
    <pattern id="boards" width="50" height="120" patternUnits="userSpaceOnUse">
      <rect width="50" height="120" fill="#d9a766"/>
      <path d="M0 0h25v70h-25zM25 30h25v60h-25z" fill="#d29e5c"/>
      <path d="M0 0v120M25 0v120M0 70h25M25 30h25" stroke="#b9854a"/>
    </pattern>
    <radialGradient id="lamplight" gradientUnits="userSpaceOnUse" cx="200" cy="160" r="270">
      <stop offset="0.2" stop-color="#ffe9b0" stop-opacity="0.4"/>
      <stop offset="1" stop-color="#4a220c" stop-opacity="0.45"/>
    </radialGradient>
  </defs>
  <rect width="400" height={length} fill="url(#boards)"/>
  <rect width="400" height={length} fill="url(#lamplight)"/>
  <Walls/>
  <Stage/>
  <Band/>
}

view Walls() {
  <path d="M0 0h14v{length}h-14zM386 0h14v{length}h-14z" fill="#4d2f1d"/>
  <path d="M14 150l70 22v90l-70-22z" fill="#dcecff" opacity="0.25"/>
  <path d="M3 150h10v90h-10zM3 180h10M3 210h10" fill="#8fb9e3" stroke="#f8f1df" stroke-width="2"/>
  <path d="M386 160h14v70h-14l-48 22v-66z" fill="#ffdf8a" opacity="0.45"/>
  <path d="M387 230l-22-60 5-2 22 60z" fill="#2c5a4c"/>
  <text transform="translate(29 195) rotate(-90)">"WINDOW"</text>
  <text transform="translate(371 128) rotate(90)">"DOOR"</text>
}

view Stage() {
  <rect width="400" height="56" fill="#22383c"/>
  <rect y="56" width="400" height="16" fill="#96602f"/>
  <rect y="72" width="400" height="7" fill="#4d2f1d"/>
  <path d="M0 0h62q-4 36-36 48l4 20h-30zM400 0h-62q4 36 36 48l-4 20h30z" fill="#8c2723"/>
  <path
    d="M20 0q0 30-8 48M42 0q-4 32-22 48M380 0q0 30 8 48M358 0q4 32 22 48"
    fill="none"
    stroke="#661a18"
    stroke-width="2"
  />
  for flag in 0..25 {
    sag = [0, 3, 4, 3, 0][flag % 5]
    <path
      d="M{flag * 16 + 2} {sag}h12l-6 11z"
      fill={if flag % 2 == 0 { "#f8f1df" } else { person(flag % 7).color }}
    />
  }
}

view Band() {
  <Musician x={140}>
    <ellipse cx="-10" cy="-25" rx="10" ry="4.5" fill="#d9822f"/>
    <path d="M-8-25h-20" stroke="#2a1c16" stroke-width="2"/>
    <path class="bow" d="M-17-38l14 26" stroke="#f8f1df" stroke-width="1.2"/>
  </Musician>
  <Musician x={200}>
    <g class="bellows">
      <rect x="-15" y="-28" width="30" height="16" rx="2" fill="#c23b30"/>
      <path d="M-8-28v16m4 0v-16m4 0v16m4 0v-16m4 0v16" stroke="#f8f1df" stroke-width="2"/>
    </g>
  </Musician>
  <Musician x={260}>
    <circle cx="7" cy="-20" r="10" fill="#ecd9ac" stroke="#96602f" stroke-width="2"/>
    <path class="bow" d="M-1-25l10 8" stroke="#2a1c16" stroke-width="2"/>
  </Musician>
}

view Musician(x: Int, children: view()) {
  <g transform="translate({x} 66)">
    <circle cy="-24" r="26" fill="#ffdf8a" opacity="0.1"/>
    <path d="M-4-12v12M4-12v12" stroke="#111c1f" stroke-width="5"/>
    <rect x="-9" y="-31" width="18" height="22" rx="5" fill="#111c1f"/>
    <circle cy="-37" r="7" fill="#e3b48e"/>
    <path d="M-9-38h16a7 7 0 0 0-14-2z" fill="#7a6a55"/>
    children()
  </g>
}
