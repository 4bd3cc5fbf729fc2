import random
import ./founding
import ./picture { Gradients, Light, Quarter }
import ./scenery { Scenery }
import ./town { Town }

var town = any_town()
live scenery = Scenery.of(@town, 1)

fn any_town() -> Town {
  var rng = random.new(Random.below(1_000_000))
  founding.found_town(edit rng)
}

view Page() {
  <main>
    <Gradients/>
    for light in Light.all {
      <svg
        viewBox="-1000 -1000 2000 2000"
        width="48%"
        role="img"
        aria-label="The town at {light.name}"
      >
        <Quarter town={@town} plan={@town.plan} scenery={@scenery} light={light}/>
      </svg>
    }
  </main>
}
