// The illustrated list of figures.
import ./advice
import ./figures { Figure }
import ./game
import ./places { Couples }
import ./routes { Point, Route, point_of, route }
import ./walking

pub view Repertoire() {
  <section
    class="repertoire paper"
    class.squeezed={advice.is_lengthy}
    class.replaced={walking.walk is not none}
    aria-label="The figures"
  >
    for figure in game.clues.repertoire {
      <article id="figure-{figure.name}">
        <Diagram figure={figure}/>
        <h3>{figure.title}</h3>
        <p>{figure.summary}</p>
      </article>
    }
  </section>
}

// Every diagram uses this, so it has to be drawn even while the list of figures is hidden.
pub view Arrowhead() {
  <svg class="sr-only" aria-hidden="true">
    <marker
      id="arrowhead"
      viewBox="0 0 10 10"
      refX="6"
      refY="5"
      markerWidth="3.6"
      markerHeight="3.6"
      orient="auto-start-reverse"
    >
      <path d="M0 0L10 5L0 10z"/>
    </marker>
  </svg>
}

pub view Diagram(figure: Figure) {
  <svg class="diagram" viewBox="-2.1 -0.35 4.2 {F64(game.couples) - 0.3}" aria-hidden="true">
    for place in 0..game.couples * 2 {
      point = point_of(place)
      <circle
        class.still={figure.destination(game.couples, place) == place}
        cx={point.x}
        cy={point.y}
        r="0.15"
      />
    }
    for index, arrow in arrows(figure, game.couples) key index {
      <polyline class.swap={arrow.is_swap} points={trace_of(arrow.path)}/>
    }
  </svg>
}

data Arrow { path: Route, is_swap: Bool }

// Two dancers who swap share one arrow, with a head at each end.
fn arrows(figure: Figure, couples: Couples) -> List<Arrow> {
  var found = List<Arrow>()
  for place in 0..couples * 2 {
    end = figure.destination(couples, place)
    is_swap = figure.destination(couples, end) == place
    if is_swap and end <= place { continue }
    found.push(Arrow { path: tidied(route(figure, couples, place), is_swap), is_swap })
  }

  found
}

// An arrow bends only to get past other places in its own line, and a swap bends outward.
fn tidied(path: Route, is_swap: Bool) -> Route {
  passes_others = path.from.x == path.to.x and path.from.distance_to(path.to) > 1.0
  if not passes_others { return Route { ..path, sway: Point {} } }
  if is_swap { Route { ..path, sway: Point { x: path.from.x * 0.8 } } } else { path }
}

// The line stops short of the dot at each end.
fn trace_of(path: Route) -> Text {
  List
    .filled_by(41, step => path.at(F64(step) / 40.0))
    .filter(point => min(point.distance_to(path.from), point.distance_to(path.to)) > 0.26)
    .map(point => "{point.x.to_fixed(3)},{point.y.to_fixed(3)}")
    .join(" ")
}
