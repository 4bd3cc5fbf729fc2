// The first screen. Its town is only a picture, and is never played.
import random
import ./blink { Pace }
import ./board { Sheet }
import ./founding
import ./game
import ./history { History, UnreadNotice }
import ./marks { Home, RouteLine, Walker }
import ./picture { Quarter }
import ./question { Question }
import ./scenery { Scenery }
import ./town { Town }

fn poster_town() -> Town {
  var rng = random.new(4)
  founding.found_town(edit rng)
}

pub view Welcome() {
  <UnreadNotice/>
  <Poster town={poster_town()}/>
  <section class="panel">
    <h2>"One alley moves " <em>"while you blink."</em></h2>
    <p>
      "Would you notice it sooner if it altered your way home? Six rounds, and about five minutes."
    </p>
    <ol class="extra">
      <li><strong>"Trace your way home"</strong> " through the old quarter by day."</li>
      <li><strong>"Spot the change"</strong> " as the map blinks between day and dusk."</li>
      <li><strong>"See what caught your eye:"</strong> " a change's meaning, or just its size."</li>
    </ol>
    <Questions/>
    // Unlike the other screens' buttons, this one doesn't float, or it would hide the warning.
    <div class="stack">
      <p class="hint">
        "The whole map flashes, about once a second, or half as often if it's gentle. "
        "Please don't play if flashing pictures affect you."
      </p>
      <button class="primary" on.click={game.begin_evening()}>"Begin the evening"</button>
    </div>
    <div class="row" role="group" aria-label="Pace of the blinks">
      <span class="hint">"Blinks"</span>
      for pace in Pace.all {
        <button class="small" aria-pressed={game.pace == pace} on.click={game.set_pace(pace)}>
          {pace.label}
        </button>
      }
    </div>
  </section>
  <History/>
}

view Questions() {
  <div class="questions">
    <div class="row" role="group" aria-label="Question to ask">
      for question in Question.all {
        <button
          class="small"
          aria-pressed={game.evening.question == question}
          on.click={game.set_question(question)}
        >
          {question.label}
        </button>
      }
    </div>
    <p class="hint" aria-live="polite">{game.evening.question.explanation}</p>
  </div>
}

view Poster(town: Town) {
  live scenery = Scenery.of(town, 3)

  <div class="map" role="img" aria-label="A walled town, with dusk falling across it">
    <Sheet><Quarter town={town} plan={town.plan} scenery={@scenery} light={:day}/></Sheet>
    <div class="nightfall">
      <Sheet><Quarter town={town} plan={town.plan} scenery={@scenery} light={:dusk}/></Sheet>
    </div>
    <Sheet class="marks">
      <RouteLine town={town} route={town.way_home(town.plan) else []} style={:shortest}/>
      <Home at={town.position(town.home)}/>
      <Walker at={town.position(town.gate)}/>
    </Sheet>
  </div>
}
