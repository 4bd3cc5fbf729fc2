import ./helpers { model_meters_home }

test "a town that's proposed is as good as any other, and has a shortcut that's off its way" {
  var rng = random.new(each(0..40))
  town = found_promising_town(edit rng)
  way = town.way_home(town.plan) else panic("there's no way home")
  expect 12 <= way.size <= 20 and town.leads_clearly(town.plan, way)

  // A maze of a hundred junctions has 99 alleys, and 20 more give it loops.
  expect town.plan.count(is_open => is_open) == 119
  expect List.filled_by(lane_count, lane => lane).any(lane => {
    var dusk = town.plan
    dusk[lane] = true
    at_dusk = model_meters_home(town, dusk) else panic("there's no way home at dusk")
    at_dusk <= routes.length(way) - 5 and not way.any(leg => grid.meets(lane, leg.to))
  })
}
