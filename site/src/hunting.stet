// The second part of a round, in which the map blinks and the player looks for the change.
import icons { Icon }
import ./blink { Glimpse }
import ./board { Board, Sheet }
import ./game
import ./geometry { Point }
import ./hunt { most_guesses, time_limit_ms }
import ./marks { Home, Miss, Sight, Walker }
import ./picture { Quarter }

// The sight moves by less than its own radius, so that it can't jump over anything.
const sight_step = 70
const sight_limit = 13 * sight_step

// The hunt changes on every frame. The views read these instead, which seldom do.
live glimpse: Glimpse = if game.is_paused { :blank } else { game.hunt?.glimpse() else :blank }
live seconds_left = (time_limit_ms - (game.hunt?.elapsed_ms else 0)).ceil_div(1000)
live misses: List<Point> = game.hunt?.misses else []
live takes_answers = game.hunt?.takes_answers() else false

pub view Hunting() {
  var sight: Point? = none

  fn move_sight(direction: Point) {
    from = @sight else Point {}
    @sight = Point {
      x: (from.x + direction.x * sight_step).clamp(-sight_limit, sight_limit),
      y: (from.y + direction.y * sight_step).clamp(-sight_limit, sight_limit),
    }
  }

  <Board
    label="The town, blinking between day and dusk. Aim with the arrow keys, and press Enter."
    on.pick={game.guess(value)}
    on.arrow={move_sight(value)}
    on.confirm={if @sight is some(sight) { game.guess(sight) }}
  >
    <div class="blank">
      if game.is_paused { "Paused" }
    </div>
    <Blinks/>
    <Sheet class="marks">
      for i, miss in @misses key i { <Miss at={miss}/> }
      if @sight is some(sight) { <Sight at={sight}/> }
    </Sheet>
  </Board>
  <Scoreboard/>
}

// Both maps stay drawn, so that a blink only has to show one or hide it.
view Blinks() {
  <Sheet class="glimpse" data-showing={@glimpse == :day}>
    <Quarter town={game.town} plan={game.town.plan} scenery={game.scenery} light={:day}/>
    <Ends/>
  </Sheet>
  <Sheet class="glimpse" data-showing={@glimpse == :dusk}>
    <Quarter
      town={game.town}
      plan={game.current.trial.dusk_plan}
      scenery={game.scenery}
      light={:dusk}
    />
    <Ends/>
  </Sheet>
}

view Ends() {
  <Home at={game.town.position(game.town.home)}/>
  <Walker at={game.town.position(game.town.gate)}/>
}

view Scoreboard() {
  live guesses_left = (most_guesses - @misses.size).with_noun("guess", "guesses")

  <section class="panel">
    <h2>"Which alley changes?"</h2>
    <p class="extra">
      "One passage has opened, closed or shifted. Click it as soon as you see it."
    </p>
    <p class="figure" role="timer">"{@seconds_left} s " <small>"left"</small></p>
    <div class="row">
      <button
        on.click={
          game.set_paused(not game.is_paused)
          Window.focus("board")
        }
      >
        if game.is_paused {
          <Icon name={icons.play}/>"Resume"
        } else {
          <Icon name={icons.pause}/>"Pause"
        }
      </button>
      <button class="ghost" disabled={not @takes_answers} on.click={game.give_up()}>
        "Give up"
      </button>
    </div>
    <p class="hint" class.nudge={not @misses.is_empty()} role="status">
      if @misses.is_empty() {
        "You have {@guesses_left}. On a keyboard, aim with the arrows and press Enter. Escape pauses."
      } else {
        "Not there. You have {@guesses_left} left."
      }
    </p>
  </section>
}
