// Puts the diary into the pilot's words.
import ./countryside { Terrain }
import ./diary { Description, Entry, Leg, Place, Sighting }
import ./grid { Distance }

// The diary and the map's legend share these words, so that a pupil can match them.
pub table terrain_words(terrain: Terrain) -> Str {
  :fields           => "open fields"
  :pine_wood        => "a pine wood"
  :oak_wood         => "an oak wood"
  :island_lake      => "a lake with an island"
  :boat_lake        => "a lake with a boat"
  :church_village   => "a village with a church"
  :windmill_village => "a village with a windmill"
}

// One line for each entry. The last is the landing.
pub fn diary_lines(entries: [Entry]) -> List<Text> {
  var lines = List<Text>()
  for index, entry in entries {
    is_landing = index == entries.size - 1
    var line: Text = if entry.leg is some(leg) {
      leg_sentence(leg, is_landing)
    } else {
      "We took off."
    }

    for sighting in entry.sightings { line.add(" {sighting_sentence(sighting)}") }
    lines.push(line)
  }

  lines
}

fn leg_sentence(leg: Leg, is_landing: Bool) -> Text {
  turn = match leg.turn {
    :ahead => "kept straight on"
    :left => "turned left"
    :right => "turned right"
  }

  flew = "flew {distance_words(leg.distance)}"
  if is_landing { "We {turn}, {flew} and landed." } else { "We {turn} and {flew}." }
}

fn distance_words(distance: Distance) -> Text {
  match distance {
    1 => "one square"
    2 => "two squares"
    3 => "three squares"
    else => "{distance} squares"
  }
}

fn sighting_sentence(sighting: Sighting) -> Text {
  match sighting {
    :ground(place, description) => {
      verb = if description is :exactly(:fields) { "were" } else { "was" }
      "{place_words(place)} {verb} {description_words(description)}."
    }
    :compass(heading) => "My compass showed we were facing {heading.name}."
  }
}

fn place_words(place: Place) -> Text {
  match place {
    :below => "Below us"
    :side(:ahead) => "Just ahead"
    :side(:left) => "On our left"
    :side(:right) => "On our right"
    :bearing(point) => "To the {point.name.replace("_", "-")}"
  }
}

fn description_words(description: Description) -> Text {
  match description {
    :exactly(terrain) => terrain_words(terrain)
    :any_of(kind) => "a {kind.name}"
    :some_landmark => "a landmark in the mist"
  }
}
