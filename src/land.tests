fn land_of(seed: Int) -> Land {
  var rng = random.new(seed)
  Land.new(edit rng)
}

test "a seed always gives the same land, and another gives other land" {
  expect land_of(1) == land_of(1) and land_of(1) != land_of(2)
}

test "the lake is to the north, and all the land can be walked to from the hut" (seed: u32) {
  land = land_of(seed)
  expect every place in 0..grid.columns { land.is_lake(place) } and not land.is_lake(land.hut)

  var reached = Set.of([land.hut]), waiting: List<Place> = [land.hut]
  while waiting.pop() is some(place) {
    for direction in grid.Direction.all {
      if grid.step(place, direction) is some(next)
          and not land.is_lake(next)
          and not reached.has(next) {
        reached.add(next)
        waiting.push(next)
      }
    }
  }

  expect reached.size == land.patches.count(patch => patch.height > 0)
}

test "good heat is scarce, and moss grows only where it's warm" (seed: u32) {
  ashore = land_of(seed).patches.filter(patch => patch.height > 0)
  expect 10 <= ashore.count(patch => patch.flow >= 200) <= ashore.size / 6
  expect ashore.any(patch => patch.plant == :moss)
  expect ashore.all(patch => patch.plant != :moss or patch.flow > 0)
}
