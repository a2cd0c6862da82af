test "each landmark has its own name, even on the largest map" (number: u32) {
  var rng = random.new(number)
  land = countryside.invent(grid.max_size, edit rng)
  names = place_names(land, number)
  expect names.all((square, _) => land.at(square).is_landmark())
  expect Set.of(names.values()).size == land.terrain.count(terrain => terrain.is_landmark())
}

test "no two names on a hard map begin with the same word" (number: u32) {
  var rng = random.new(number)
  names = place_names(countryside.invent(10, edit rng), number).values()
  expect Set.of(names.map(name => "{name.cut(' ').0}")).size == names.size
}
