// The state of the game, and all that the player can do to it. What's kept is in saving.stet.
import router
import ./blink { Pace }
import ./evening { Evening, Number, number_limit, round_count }
import ./geometry { Point }
import ./hunt { Hunt }
import ./links { linked_number, linked_question }
import ./question { Question }
import ./round { nearest_junction }
import ./saving
import ./scenery { Scenery }
import ./walk { Walk }

// How many lanes one move may cover. Going round a house takes three, which a drag mustn't do, or
// a slip of the finger would send the walk round the block.
const tap_reach = 3
const drag_reach = 2

pub var pace: Pace = if Window.matches_media("(prefers-reduced-motion: reduce)") {
  :gentle
} else {
  :brisk
}

pub var evening = first_evening()

var has_begun = false

pub var walk = Walk(@evening.round(0).trial.town)

// Whether the latest move was toward somewhere that couldn't be walked to.
pub var is_stuck = false

// There's no hunt until the player has got home, and asked for dusk.
pub var hunt: Hunt? = none
pub var is_paused = false

pub type Phase = welcome | tracing | hunting | revealing | results

pub live phase: Phase = match @hunt {
  _ if not @has_begun => :welcome
  _ if @evening.is_over() => :results
  none => :tracing
  some(hunt) if hunt.outcome is none => :hunting
  else => :revealing
}

pub live is_under_way = @phase is :tracing | :hunting | :revealing

pub live round_index = min(@evening.rounds_played, round_count - 1)
pub live current = @evening.round(@round_index)
pub live town = @current.town()
pub live scenery = Scenery.of(@town, @current.look)

fn first_evening() -> Evening {
  claim result.is_dealt or linked_number returned some(_)

  question = linked_question()
  number = linked_number() else return Evening.dealt(any_number(), question)
  Evening(number, question: question)
}

fn any_number() -> Number { Random.below(number_limit) }

// The question is fixed once an evening begins.
pub fn set_question(question: Question) {
  claim if old @has_begun { Evening.new never called and Evening.dealt never called }

  if @phase == :welcome { @evening = @evening.asking(question) }
}

// The pace is fixed for an evening, since both changes of a pair have to be seen alike.
pub fn set_pace(pace: Pace) {
  claim @pace == if old @has_begun { old @pace } else { pace }

  if @phase == :welcome { @pace = pace }
}

pub fn begin_evening() {
  @has_begun = true
  saving.begin_attempt()
  begin_round()
}

// Goes back to the first screen, which offers `next`. An unfinished evening is lost.
fn return_to_start(take next: Evening) {
  @evening = next
  @has_begun = false
  @hunt = none
}

// These towns have been seen, so the address stops giving them too.
pub fn return_with_new_deal() {
  return_to_start(Evening.dealt(any_number(), @evening.question))
  router.replace("/")
}

pub fn return_as_if_reloaded() { return_to_start(first_evening()) }

// An evening is only saved at its end.
task guard_the_evening {
  run while @is_under_way

  await router.ask_before_leaving("Leave this evening? Its rounds so far won't be counted.")
}

fn begin_round() {
  @hunt = none
  start_over()
  Window.scroll_into_view("top")
}

pub fn finish_round() {
  @evening.finish_round(@hunt?.outcome else return)
  begin_round()
}

pub fn finish_and_save_evening() {
  if @phase != :revealing { return }
  finish_round()
  if @evening.is_over() { saving.add_to_notebook(@evening) }
}

pub fn tap_toward(point: Point) {
  if @walk.is_home() { return }
  goal = nearest_junction(@town, point)
  @walk.go_back_to(goal)
  @is_stuck = not @walk.head_for(goal, tap_reach)
}

pub fn drag_toward(point: Point) {
  if @walk.head_for(nearest_junction(@town, point), drag_reach) { @is_stuck = false }
}

pub fn step(direction: Point) {
  next = @current.neighbor(@walk.here, direction) else return
  @is_stuck = not @walk.head_for(next, 1)
}

pub fn step_back() {
  @walk.step_back()
  @is_stuck = false
}

pub fn start_over() {
  @walk = Walk(@current.trial.town)
  @is_stuck = false
}

pub fn begin_hunt() {
  // Someone who asked for gentle blinks never gets brisk ones, in any round.
  claim if old @hunt is none and @hunt is some(hunt) { hunt.pace == @pace }

  if @phase != :tracing or not @walk.is_home() { return }
  if @evening.rounds_played == 0 { saving.note_as_seen(@evening) }
  @hunt = Hunt(@town, @current.trial.change, @pace)
  @is_paused = false
}

task run_clock {
  run while @phase == :hunting and not @is_paused

  // Rounding each frame's time, and not each gap, keeps the errors from adding up.
  var last_frame = (await Window.next_frame()).to_int_clamped()
  loop {
    now = (await Window.next_frame()).to_int_clamped()
    if edit @hunt is some(hunt) { hunt.advance(now - last_frame) }
    last_frame = now
  }
}

pub fn set_paused(is_paused: Bool) { @is_paused = is_paused }

pub fn guess(point: Point) {
  if not @is_paused and edit @hunt is some(hunt) { hunt.guess(point) }
}

pub fn give_up() {
  if edit @hunt is some(hunt) { hunt.give_up() }
}
