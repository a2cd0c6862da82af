// Makes a puzzle from its number. The pilot proposes a diary, and Puzzle checks it.
import random
import ./countryside
import ./grid
import ./level { Level }
import ./pilot
import ./puzzle { Puzzle }

// Tries every start on a map, and invents another map if none of them leads to a good diary.
pub fn make(number: u32, level: Level) -> Puzzle {
  var rng = random.new(number)
  loop {
    land = countryside.invent(level.map_size, edit rng)
    var starts = grid.positions(land.size)
    rng.shuffle(edit starts)
    for start in starts {
      entries = pilot.fly(land, start, level, edit rng) else continue
      return Puzzle(land, entries) catch flaw { panic("the pilot's diary is unfair: {flaw}") }
    }
  }
}
