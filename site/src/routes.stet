// The paths that dancers take through a figure. Both the diagrams and the dance floor use them.
import math { pi }

import ./figures { Figure }
import ./places { Couples, Place, row_of, side_of }

// Rows are one unit apart, and the two lines are at x = -1 and x = 1.
pub data Point { x: F64 = 0.0, y: F64 = 0.0 }

pub fn Point.distance_to(self, other: Point) -> F64 { (other.x - @x).hypot(other.y - @y) }

pub fn point_of(place: Place) -> Point {
  Point { x: if side_of(place) == :window { -1.0 } else { 1.0 }, y: F64(row_of(place)) }
}

// `sway` is how far a route has swung from the straight line by the time it's half done.
pub data Route { from: Point, to: Point, sway: Point = Point {} }

// `progress` runs from 0 to 1.
pub fn Route.at(self, progress: F64) -> Point {
  swing = (progress * pi).sin()
  Point {
    x: @from.x + (@to.x - @from.x) * progress + @sway.x * swing,
    y: @from.y + (@to.y - @from.y) * progress + @sway.y * swing,
  }
}

pub fn route(figure: Figure, couples: Couples, place: Place) -> Route {
  (from, to) = (point_of(place), point_of(figure.destination(couples, place)))
  Route { from, to, sway: if from == to { Point {} } else { sway(figure, from, to) } }
}

// Dancers sway so as to miss each other.
fn sway(figure: Figure, from: Point, to: Point) -> Point {
  rows = (to.y - from.y).abs()
  match figure {
    :cast if rows > 1.0 => Point { x: from.x * 0.9 }
    :arch if rows > 1.0 => Point { x: from.x * -0.7 }
    :willow if rows > 1.0 => Point { y: from.x * 0.45 }
    :cast | :arch | :willow | :circle | :petronella => Point {}
    :cross => to_the_left(from, to, 0.25)
    :corners | :poussette => to_the_left(from, to, 0.3)
    :star => to_the_left(from, to, 0.5)
    :reel => to_the_left(from, to, 0.25 * rows)
  }
}

fn to_the_left(from: Point, to: Point, distance: F64) -> Point {
  scale = distance / from.distance_to(to)
  Point { x: (to.y - from.y) * scale, y: (from.x - to.x) * scale }
}
