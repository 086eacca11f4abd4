// Walks the newest step of a walk-through on the floor. Only the dancers whom it places are there.
import ./game
import ./lineup { Lineup }
import ./motion { Pose, back_to_front, eased }
import ./performance
import ./routes { point_of, route }
import ./steps { Step }
import ./walking

const step_seconds = 2.0

// This is how much of the newest step has been walked.
var share = 1.0

// A proved stretch can still be danced, and keeps the floor until the walk's next move.
pub live has_floor = walking.walk is not none and not performance.has_floor
pub live is_moving = @has_floor and @share < 1.0 and not walking.shown.is_empty()

pub live poses: List<Pose> = if walking.shown.last() is some(step) {
  if @is_moving { midway(step, eased(@share)) } else { standing(step.lineup) }
} else if walking.walk is some(walk) {
  standing(game.working.columns[walk.first.from()])
} else {
  []
}

fn standing(lineup: Lineup) -> List<Pose> {
  back_to_front(lineup.placed()
    .filter_map(dancer => Pose { dancer, point: point_of(try lineup.place_of(dancer)) }))
}

// Going backward, each dancer retraces the route that would have brought them to their place.
fn midway(step: Step, progress: F64) -> List<Pose> {
  (figure, couples) = (step.figure, step.start.couples)
  back_to_front(step.start.placed().filter_map(dancer => {
    place = try step.start.place_of(dancer)
    point = match step.trial.direction {
      :forward => route(figure, couples, place).at(progress)
      :backward => route(figure, couples, figure.origin(couples, place)).at(1.0 - progress)
    }

    Pose { dancer, point }
  }))
}

// Takes the floor, with the dancers where the walk has left them.
pub fn stand() {
  performance.stop()
  @share = 1.0
}

pub fn walk_newest() {
  stand()
  is_still = walking.shown.is_empty() or motion.is_reduced()
  if not is_still { @share = 0.0 }
}

task keep_time {
  run while @share < 1.0

  await motion.each_frame(seconds => { @share = min(@share + seconds / step_seconds, 1.0) })
}
