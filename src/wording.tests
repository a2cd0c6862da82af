import ./fixtures { valley_diary }

expect diary_lines(valley_diary()) == [
  "We took off. Below us was a village. Just ahead was a wood.",
  "We kept straight on and flew one square. On our left was a lake.",
  "We turned left, flew one square and landed. To the north-east was a village with a church.",
]

expect leg_sentence(Leg { turn: :right, distance: 3 }, is_landing: false)
  == "We turned right and flew three squares."

expect sighting_sentence(:ground(:side(:right), :exactly(:fields)))
  == "On our right were open fields."

expect sighting_sentence(:ground(:below, :some_landmark)) == "Below us was a landmark in the mist."
expect sighting_sentence(:compass(:west)) == "My compass showed we were facing west."
