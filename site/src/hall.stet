// The dance floor, and the buttons that set a proved stretch going.
import icons { Icon }

import ./cast { initial_of, name_of, person }
import ./game
import ./motion { Pose }
import ./performance
import ./places { Dancer }
import ./portraits { Face }
import ./rehearsal
import ./scenery { Scenery }
import ./stretches { join_up }
import ./walking
import ./words

live caption = if rehearsal.has_floor {
  "Walk-through"
} else if performance.is_dancing {
  "{performance.column + 1}. {game.puzzle.card[performance.column].title}!"
} else {
  words.column_title(game.clues.call_count, performance.column)
}

live poses = if rehearsal.has_floor { rehearsal.poses } else { performance.poses }

pub view Hall() {
  <section
    id="hall"
    class.dancing={performance.is_dancing}
    class.walking={rehearsal.is_moving}
    aria-label="The dance floor"
  >
    <svg
      viewBox="0 0 400 320"
      preserveAspectRatio="xMidYMin"
      role="img"
      aria-label="The dancers in two lines, below the band"
    >
      <Scenery/>
      if rehearsal.has_floor { <Banner/> }
      for pose in @poses { <OnFloor pose={pose}/> }
    </svg>
    <footer>
      <strong class="caption" role="status">{@caption}</strong>
      <Controls/>
    </footer>
  </section>
}

// The band is hidden behind this, since nobody should take a walk-through for the dance itself.
view Banner() {
  live label: Text = match walking.shown.last() {
    none => "Walk-through"
    some(step) if step.trial.direction == :backward => "Walk-through: {step.figure.title}, backward"
    some(step) => "Walk-through: {step.figure.title}"
  }

  <g class="banner">
    <rect x="20" y="16" width="360" height="52" rx="5"/>
    <text x="200" y="48">{@label}</text>
  </g>
}

view Controls() {
  live proved = join_up(game.proved)

  <div class="controls" tabindex="-1">
    if performance.is_dancing {
      <button class="small" on.click={performance.stop()}><Icon name={icons.square}/>"Stop"</button>
    } else if @proved.is_empty() {
      <small>"Prove a figure, and we’ll dance it."</small>
    } else {
      for stretch in @proved key stretch.from {
        <button class="small" on.click={performance.start(stretch)}>
          <Icon name={icons.play}/>"Dance {words.stretch_name(game.clues.call_count, stretch)}"
        </button>
      }
    }
  </div>
}

view OnFloor(pose: Pose) {
  live x = 200.0 + pose.point.x * 66.0
  live y = if game.couples == 3 { 152.0 + pose.point.y * 72.0 } else { 138.0 + pose.point.y * 57.0 }

  <g
    id="dancer-{person(pose.dancer).name}"
    transform="translate({@x.to_fixed(1)} {@y.to_fixed(1)})"
  >
    <ellipse rx="15" ry="4" fill="#4a220c" opacity="0.3"/>
    <Body dancer={pose.dancer}/>
    <text class="name" x={if pose.point.x < 0.0 { -46 } else { 46 }} y="-20">
      {name_of(pose.dancer)}
    </text>
  </g>
}

// Those who begin on the window side wear kilts, and the others wear dresses.
view Body(dancer: Dancer) {
  live looks = person(dancer)

  <g class="body">
    <path class="leg" d="M-4-12v11h-3"/>
    <path class="leg second" d="M4-12v11h3"/>
    <path class="arms" d="M-17-19l10-12h14l10 12" stroke={@looks.skin}/>
    if dancer % 2 == 0 {
      <path d="M-8-21h16l3 13h-22z" fill="#1d3b3c"/>
      <path d="M-9-16h18M-10-11h20M-4-20l-1 12M4-20l1 12" stroke={@looks.color} stroke-width="1.6"/>
      <circle cy="-15" r="2.4" fill="#f8f1df"/>
    } else {
      <path d="M-7-23h14l7 16q-14 4-28 0z" fill={@looks.color}/>
      <path d="M-12.5-10q12.5 3.5 25 0" fill="none" stroke="#f8f1df"/>
    }
    <rect x="-8.5" y="-34" width="17" height="15" rx="4" fill={@looks.color}/>
    <text class="initial" y="-21.5">{initial_of(dancer)}</text>
    <g transform="translate(0 -42) scale(0.9)"><Face dancer={dancer}/></g>
  </g>
}
