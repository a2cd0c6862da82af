// The invented countryside: what lies in each square of the map.
import random
import ./grid { MapSize, Square }

pub type Kind = wood | lake | village

// Each kind of landmark comes in two forms, so that a sighting can be more or less exact.
pub table Terrain  | kind: Kind? {
  fields           | none
  pine_wood        | :wood
  oak_wood         | :wood
  island_lake      | :lake
  boat_lake        | :lake
  church_village   | :village
  windmill_village | :village
}

pub fn Terrain.is_landmark(self) -> Bool { @kind is not none }

// The terrain is listed row by row, from the south-west corner.
pub data Countryside { size: MapSize, terrain: List<Terrain> } where terrain.size == size * size

pub fn Countryside.at(self, square: Square) -> Terrain {
  require square.is_within(@size)

  @terrain[square.row * @size + square.column]
}

// With six forms of landmark, this leaves about half of the map as open fields.
const squares_per_form = 11

// Every form of landmark is equally common, so that none is a giveaway by itself.
pub fn invent(size: MapSize, edit rng: random.Rng) -> Countryside {
  area = size * size
  var terrain = List<Terrain>()
  for form in Terrain.all {
    if form.is_landmark() { terrain.grow_by(area / squares_per_form, form) }
  }

  terrain.grow_to(area, :fields)
  rng.shuffle(edit terrain)
  Countryside { size, terrain }
}
