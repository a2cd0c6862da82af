// Details that bring a puzzle to life. None of them is a clue.
import random
import ./countryside { Countryside, Kind }
import ./grid { Square }
import ./puzzle { Puzzle }

// These are short enough for any name to fit across one square.
table stems(kind: Kind) -> Str {
  :wood    => "Badger Fox Owl Stag Fern Hare Wren Raven Moss Briar Boar Robin Thorn Finch Nettle Stoat Witch Crow King's Monk's"
  :lake    => "Heron Otter Pike Reed Swan Teal Silver Coot Lily Eel Frog Glass Moon Newt Rush Trout Still Grebe Deep Cold"
  :village => "Al Bram Cal Dun Elm Fen Gil Hal Ink Kel Lud Mar Nut Ox Pen Rad Sel Tad Ul Wil"
}

table endings(kind: Kind) -> List<Text> {
  :wood    => [" Wood", " Copse", " Grove", " Holt", " Chase", " Hurst", " Shaw"]
  :lake    => [" Lake", " Mere", " Water", " Pool", " Tarn", " Loch", " Broad"]
  :village => ["by", "ton", "wick", "ford", "thorpe", "bury", "stow"]
}

// Gives every landmark its own name. A stem only comes round again when all have been used, and
// then with the next ending, so that neighbors aren't easy to mix up.
pub fn place_names(land: Countryside, number: u32) -> Map<Square, Text> {
  var rng = random.stream(number, 1), names = Map<Square, Text>()
  for kind in Kind.all {
    var firsts = stems(kind).words().list(), lasts = endings(kind)
    rng.shuffle(edit firsts)
    rng.shuffle(edit lasts)
    for index, square in grid.squares(land.size).filter(square => land.at(square).kind == kind) {
      (round, stem) = (index / firsts.size, index % firsts.size)
      names[square] = "{firsts[stem]}{lasts[(stem + round) % lasts.size]}"
    }
  }

  names
}

pub fn landing_name(puzzle: Puzzle, number: u32) -> Text {
  names = place_names(puzzle.land, number)
  names.get(puzzle.landing.square) else panic("the flock lands at a named landmark")
}

const weather: List<Text> = [
  "A cold, still dawn.",
  "Frost on the wings.",
  "A pink sunrise.",
  "Drizzle, then sun.",
  "A bumpy morning.",
]

const geese: List<Text> = [
  "Pip", "Dumpling", "Mabel", "Scruff", "Biscuit", "Wobble", "Juniper", "Tuppence",
]

const antics: List<Text> = [
  "honked the whole way",
  "dawdled at the back, as usual",
  "tried to sit on my wing",
  "kept up for the very first time",
  "wouldn't leave without a second breakfast",
  "chased a dragonfly, but came back",
]

// A remark for the top of the diary.
pub fn aside(number: u32) -> Text {
  var rng = random.stream(number, 2)
  "{pick(weather, edit rng)} {pick(geese, edit rng)} {pick(antics, edit rng)}."
}

fn pick(choices: [Text], edit rng: random.Rng) -> Text { choices[rng.below(choices.size)] }
