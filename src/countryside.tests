import ./fixtures { square, valley }

expect valley().at(square("A3")) == :pine_wood
expect valley().at(square("C1")) == :oak_wood

test "a map has every form of landmark equally often" (seed: u32) {
  var rng = random.new(seed)
  land = invent(8, edit rng)
  counts = Terrain.all.map(form => land.terrain.count(terrain => terrain == form))
  expect counts == [34, 5, 5, 5, 5, 5, 5]
}
