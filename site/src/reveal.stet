// The end of a round, which shows what changed and what that did to the way home.
import ./board { Sheet }
import ./evening { round_count }
import ./game
import ./hunt { Outcome }
import ./marks { Home, RouteLine, Spotlight, Walker }
import ./picture { Light, Quarter }
import ./rings
import ./wording

live trial = game.current.trial
live spot = @trial.change.middle(game.town)

pub view Reveal(outcome: Outcome) {
  <div class="map" role="img" aria-label="The town at dusk, with a ring round the change">
    <Sheet>
      <Quarter town={game.town} plan={@trial.dusk_plan} scenery={game.scenery} light={:dusk}/>
    </Sheet>
    <Sheet class="marks">
      <Spotlight at={@spot} radius={rings.reveal_radius(@trial.change.kind())}/>
      if @trial.matters() {
        <RouteLine town={game.town} route={@trial.day_route} style={:former}/>
      }
      <RouteLine
        town={game.town}
        route={if @trial.matters() { @trial.dusk_route } else { @trial.day_route }}
        style={:shortest}
      />
      <Home at={game.town.position(game.town.home)}/>
      <Walker at={game.town.position(game.town.gate)}/>
    </Sheet>
  </div>
  <section class="panel">
    // The focus comes here, and not to a button, so that a second Enter can't skip the answer.
    <h2 tabindex="-1" autofocus>{wording.headline(outcome)}</h2>
    <p class="story">{wording.what_happened(game.current)}</p>
    <div class="close-ups extra">
      <CloseUp light={:day} caption="By day"/>
      <CloseUp light={:dusk} caption="At dusk"/>
    </div>
    <p class="effect">
      if @trial.matters() {
        <strong class="featured">"It altered your way home."</strong>
      } else {
        <strong class="foil">"It left your way home alone."</strong>
      }
      " {wording.what_it_did(@trial)}"
    </p>
    if game.evening.question.controls_distance_from_way() {
      <p class="measures">
        "It covers {wording.area(@trial)}, and is {wording.distance(@trial.measures().from_way)} "
        "from your way by day."
      </p>
    }
    if @trial.matters() {
      <p class="hint">"The dots show the way that you had by day."</p>
    }
    if game.round_index + 1 < round_count {
      <button class="primary" on.click={game.finish_round()}>"Next town"</button>
    } else {
      <button class="primary" on.click={game.finish_and_save_evening()}>
        "See what caught your eye"
      </button>
    }
  </section>
}

view CloseUp(light: Light, caption: Str) {
  live plan = if light == :day { game.town.plan } else { @trial.dusk_plan }

  <figure>
    <svg
      viewBox="{@spot.x - 170} {@spot.y - 150} 340 300"
      role="img"
      aria-label="The passage, close up"
    >
      <Quarter town={game.town} plan={@plan} scenery={game.scenery} light={light}/>
    </svg>
    <figcaption>{caption}</figcaption>
  </figure>
}
