// Dances a proved stretch on the floor.
import ./game
import ./motion { Pose, back_to_front, eased }
import ./places { Dancer }
import ./programme { Dance }
import ./routes { Point, point_of, route }
import ./stretches { Stretch }

// Each figure takes four bars of a reel.
pub const figure_seconds = 3.6

// `time` is counted in figures from the top of the dance, so at 1.5 the second is half over.
data Performance { dance: Dance, stretch: Stretch, time: F64 }

var latest: Performance? = none

fn Performance.is_proved(self) -> Bool {
  @dance == game.dance and not game.proved[@stretch.from..@stretch.to].has(false)
}

live current = if @latest?.is_proved() == true { @latest } else { none }
pub live has_floor = @current is not none
pub live time = @current?.time else 0.0

// This is the column that the dancers are in, or have just left.
pub live column = @time.floor().to_int_clamped(0, game.clues.call_count)
pub live is_dancing = @column < (@current?.stretch.to else 0)

pub live poses = back_to_front(List.filled_by(game.couples * 2, dancer => Pose {
  dancer,
  point: point_for(dancer),
}))

fn point_for(dancer: Dancer) -> Point {
  place = game.puzzle.lineups[@column].place_of(dancer) else panic("a true lineup has everyone")
  if not @is_dancing { return point_of(place) }
  route(game.puzzle.card[@column], game.couples, place).at(eased(@time - F64(@column)))
}

pub fn start(stretch: Stretch) {
  @latest = Performance { dance: game.dance, stretch, time: F64(stretch.from) }
  Window.scroll_into_view("hall")
}

pub fn stop() { @latest = none }

task keep_time {
  run while @is_dancing

  await motion.each_frame(seconds => {
    if edit @latest is some(it) {
      it.time = min(it.time + seconds / figure_seconds, F64(it.stretch.to))
    }
  })
}

// Once its proof is rubbed out a performance is over, and Redo doesn't bring it back.
task drop_unproved {
  run while @latest is not none and @current is none

  stop()
}

task celebrate {
  run while game.is_solved
  restart on game.dance

  if motion.is_reduced() { return }
  start(Stretch { from: 0, to: game.clues.call_count })
}
