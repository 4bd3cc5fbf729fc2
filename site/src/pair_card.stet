// One pair in the results: where its two changes were, how they were matched, and how each went.
import ./board { Sheet }
import ./change { Kind }
import ./geometry { whole_meters }
import ./marks { Home, RouteLine, Walker }
import ./pair { Pair }
import ./paths
import ./picture { Quarter }
import ./question { Question, Side }
import ./rings
import ./scenery { Scenery }
import ./score { Score, Tenths, limit_tenths }
import ./trial { Trial }
import ./wording

table title(kind: Kind) -> Str {
  :opened  => "Two alleys opened"
  :closed  => "Two alleys closed"
  :shifted => "Two alleys shifted"
}

// Where a card says what a change did to the way home.
type EffectPlace = in_place_of_its_name | below_its_measures | nowhere

table effect_place(question: Question) -> EffectPlace {
  :way_home          => :in_place_of_its_name
  :meaning           => :below_its_measures
  :nearness or :size => :nowhere
}

// `longest` is the time that fills a bar, which is the same on every card.
pub view PairCard(pair: Pair, score: Score, longest: Tenths) {
  <article class="pair">
    <PairMap pair={pair}/>
    <h3>{title(score.kind)}</h3>
    for side in Side.all {
      <div class={side.name}>
        <ChangeResult
          question={pair.question}
          side={side}
          trial={pair.trial(side)}
          time={score.time(side)}
          longest={longest}
        />
      </div>
    }
    <p class="hint apart">"The two changes were {whole_meters(pair.gap())} m apart."</p>
  </article>
}

view PairMap(pair: Pair) {
  live town = pair.featured.town

  <div
    class="map"
    role="img"
    aria-label="The town, with both changes on one circle round its center"
  >
    <Sheet>
      <Quarter town={@town} plan={@town.plan} scenery={Scenery.of(@town, 1)} light={:dusk}/>
      <rect class="veil" x="-1000" y="-1000" width="2000" height="2000"/>
      <circle class="orbit" r={pair.featured.change.distance_from_center(@town)}/>
      <path class="crosshair" d="M-24 0H24M0-24V24"/>
      <RouteLine town={@town} route={pair.featured.day_route} style={:walked}/>
      <Home at={@town.position(@town.home)}/>
      <Walker at={@town.position(@town.gate)}/>
      <Changes pair={pair}/>
    </Sheet>
  </div>
}

// Both changes are drawn a layer at a time, so that neither's shade or ring lies over the other's
// lanes.
view Changes(pair: Pair) {
  live shared = pair.featured.change.lanes().filter(lane => pair.foil.change.lanes().has(lane))

  <Circle class="shade" pair={pair} side={:featured}/>
  <Circle class="shade" pair={pair} side={:foil}/>
  <g class="featured"><Circle class="ring" pair={pair} side={:featured}/></g>
  <g class="foil"><Circle class="ring" pair={pair} side={:foil}/></g>
  <g class="featured"><Patches trial={pair.featured}/></g>
  <g class="foil"><Patches trial={pair.foil}/></g>
  for lane in @shared {
    half = pair.featured.town.footprint(lane).part(0, 0, 50, 100)
    <polygon class="featured half" points={paths.points(half.corners())}/>
  }
}

view Circle(pair: Pair, side: Side, ...circle) {
  live middle = pair.trial(side).change.middle(pair.featured.town)

  <circle cx={@middle.x} cy={@middle.y} r={rings.card_radius(pair, side)} .../>
}

view Patches(trial: Trial) {
  for lane in trial.change.lanes() {
    <polygon class="patch" points={paths.points(trial.town.footprint(lane).corners())}/>
  }
}

view ChangeResult(question: Question, side: Side, trial: Trial, time: Tenths?, longest: Tenths) {
  live measures = trial.measures()

  <p class="result">
    <span>
      if effect_place(question) == :in_place_of_its_name {
        "{wording.effect_in_brief(trial)}"
      } else {
        "{wording.title_of(question, side)}"
      }
    </span>
    <strong>{wording.time_or_miss(time)}</strong>
  </p>
  <div
    class="bar"
    class.missed={time is none}
    style.width="{100 * (time else limit_tenths) / longest}%"
  ></div>
  <p class="hint">
    "{wording.area(trial)}, {wording.distance(@measures.from_center)} from the center"
    if question.controls_distance_from_way() {
      ", {wording.distance(@measures.from_way)} from your way"
    }
  </p>
  if effect_place(question) == :below_its_measures {
    <p class="hint">{wording.effect_in_brief(trial)}</p>
  }
}
