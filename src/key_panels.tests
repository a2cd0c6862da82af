import ./fixtures { at, valley, valley_diary }
import ./stage { stage_after }

test "the last stage has the flock alone, and names the start that was ruled out" {
  stage = stage_after(Puzzle(valley(), valley_diary()), 2)
  expect stage.flock == at("A2", :south)
  expect stage.fitting.size == 1
  expect ruled_out_words(stage.ruled_out) == "Starts ruled out: B1(E)"
}
