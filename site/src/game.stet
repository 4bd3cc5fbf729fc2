// The state of the game, and all that the player can do to it.
import random
import router
import ./geometry { Point }
import ./matchmaker
import ./round { Round, nearest_junction }
import ./scenery { Scenery }
import ./walk { Walk }

// How many lanes one move may cover. Going round a house takes three, which a drag mustn't do, or
// a slip of the finger would send the walk round the block.
const tap_reach = 3
const drag_reach = 2

pub var current = first_round()
pub var walk = Walk(@current.trial.town)

// Whether the latest move was toward somewhere that couldn't be walked to.
pub var is_stuck = false

pub live town = @current.town()
pub live scenery = Scenery.of(@town, @current.look)

fn first_round() -> Round {
  seed = router.query("evening")?.to_int() else Random.below(1_000_000)
  var rng = random.new(seed)
  Round { trial: matchmaker.find_pair(edit rng, :closed).meaningful, turn: 1, look: seed }
}

pub fn tap_toward(point: Point) {
  if @walk.is_home() { return }
  goal = nearest_junction(@town, point)
  @walk.go_back_to(goal)
  @is_stuck = not @walk.head_for(goal, tap_reach)
}

pub fn drag_toward(point: Point) {
  if @walk.head_for(nearest_junction(@town, point), drag_reach) { @is_stuck = false }
}

pub fn step(direction: Point) {
  next = @current.neighbor(@walk.here, direction) else return
  @is_stuck = not @walk.head_for(next, 1)
}

pub fn step_back() {
  @walk.step_back()
  @is_stuck = false
}

pub fn start_over() {
  @walk = Walk(@current.trial.town)
  @is_stuck = false
}
