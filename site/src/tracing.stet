// The first part of a round, in which the player finds the way home by day.
import icons { Icon }
import ./board { Board, Sheet }
import ./game
import ./marks { Home, NextStop, RouteLine, Walker }
import ./picture { Quarter }
import ./routes

live walked = routes.length(game.walk.legs)
live shortest = routes.length(game.current.trial.day_route)

pub view Tracing() {
  <Board
    label="The town by day. Walk home with the arrow keys."
    on.press={game.tap_toward(value)}
    on.sweep={game.drag_toward(value)}
    on.arrow={game.step(value)}
    on.confirm={game.begin_hunt()}
    on.undo={game.step_back()}
  >
    <Sheet>
      <Quarter town={game.town} plan={game.town.plan} scenery={game.scenery} light={:day}/>
    </Sheet>
    <Sheet class="marks"><Progress/></Sheet>
  </Board>
  <section class="panel">
    if game.walk.is_home() { <Arrival/> } else { <Directions/> }
  </section>
}

view Progress() {
  live went_round = game.walk.is_home() and @walked > @shortest

  <RouteLine
    town={game.town}
    route={game.walk.legs}
    style={if @went_round { :former } else { :walked }}
  />
  if @went_round {
    <RouteLine town={game.town} route={game.current.trial.day_route} style={:shortest}/>
  }
  <Home at={game.town.position(game.town.home)}/>
  if game.walk.is_home() {
    <Walker at={game.town.position(game.town.gate)}/>
  } else {
    for leg in game.walk.ways_on() key leg.to { <NextStop at={game.town.position(leg.to)}/> }
    <Walker at={game.town.position(game.walk.here)}/>
  }
}

view Directions() {
  <h2>"Find your way home"</h2>
  <p>"Lead the walker through the alleys to the house, by the shortest way you can see."</p>
  <p class="figure">"{@walked} m " <small>"walked"</small></p>
  <div class="row">
    <button
      disabled={game.walk.legs.is_empty()}
      on.click={
        game.step_back()
        Window.focus("board")
      }
    >
      <Icon name={icons.undo_2}/>"Step back"
    </button>
    <button
      class="ghost"
      disabled={game.walk.legs.is_empty()}
      on.click={
        game.start_over()
        Window.focus("board")
      }
    >
      "Start over"
    </button>
  </div>
  <p class="hint" class.nudge={game.is_stuck} role="status">
    if game.is_stuck {
      "You can't get there from here in one go. Follow an open alley."
    } else {
      "Drag, tap a corner or two ahead, or use the arrow keys."
    }
  </p>
}

view Arrival() {
  <h2>"Home in {@walked} m"</h2>
  <p role="status">
    if @walked == @shortest {
      "That's the shortest way there is. Keep it in mind."
    } else {
      "The blue way is {@walked - @shortest} m shorter than yours. That's your way home, so keep it in mind."
    }
  </p>
  <p>"Next, the map will blink between day and dusk. Click the one alley that changes."</p>
  <button class="primary" autofocus on.click={game.begin_hunt()}>
    <Icon name={icons.sunset}/>"Wait for dusk"
  </button>
}
