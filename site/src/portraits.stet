// Draws the dancers' faces, and the counters that stand for them in the grid.
import ./cast { Hair, initial_of, person }
import ./places { Dancer }

table hair_behind(hair: Hair) -> Str {
  :long                => "M-11 0a11 11.5 0 0 1 22 0q3 9 0 14h-22q-3-5 0-14z"
  :bob                 => "M-11.5 0a11.5 11.5 0 0 1 23 0v6q0 3-3 3h-17q-3 0-3-3z"
  :bun                 => "M-5-11a5 5 0 1 1 10 0z"
  :plaits              => "M-8-3q-7 4-5 17q5-1 6-11zM8-3q7 4 5 17q-5-1-6-11z"
  :curly               => "M-9 2a4 4 0 0 1-2-7a5 5 0 0 1 6-6a6 6 0 0 1 10 0a5 5 0 0 1 6 6a4 4 0 0 1-2 7z"
  :bald                => "M-8 3a4 4.5 0 0 1 0-9h16a4 4.5 0 0 1 0 9z"
  :cropped or :bearded => "M-10 0a10 11 0 0 1 20 0z"
}

table hair_in_front(hair: Hair) -> Str {
  :long or :bun or :plaits => "M-10 1a10 11 0 1 1 20 0q-3-6-10-7q-7 1-10 7z"
  :bob or :curly           => "M-9.5-3.5a10 10 0 0 1 19 0z"
  :cropped                 => "M-10-1a10 10 0 0 1 20 0l-4-5q-8 3-13 1z"
  :bearded                 => "M-10-2a10 10 0 0 1 20 0q-10-6-20 0zM-9.5 0q2 4 5 3q4.5 8 9 0q3 1 5-3q1 13-9.5 13t-9.5-13z"
  :bald                    => "M-5.5 5q2-4 5.5-2.5q3.5-1.5 5.5 2.5z"
}

// The face is centered on the origin, and is about 20 units wide.
pub view Face(dancer: Dancer) {
  live looks = person(dancer)

  <g>
    <path d={hair_behind(@looks.hair)} fill={@looks.hair_color}/>
    <circle r="9.3" fill={@looks.skin}/>
    <path d="M-3.5-.5v1M3.5-.5v1" stroke="#2a1c16" stroke-width="1.9" stroke-linecap="round"/>
    <path d="M-2.8 4.3q2.8 3.8 5.6 0z" fill="#8c2f28"/>
    <path d={hair_in_front(@looks.hair)} fill={@looks.hair_color}/>
  </g>
}

pub view Portrait(dancer: Dancer) {
  <svg class="portrait" viewBox="-17 -18 34 34" aria-hidden="true">
    <circle cy="-1" r="17" fill={person(dancer).color}/>
    <Face dancer={dancer}/>
  </svg>
}

pub view Counter(dancer: Dancer) {
  <span class="counter" style.background-color={person(dancer).color} aria-hidden="true">
    {initial_of(dancer)}
  </span>
}
