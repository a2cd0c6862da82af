import ./fixtures { valley, valley_diary }
import ./ink
import ./maker
import ./paper { Item }
import ./pupil

fn valley_key() -> Text {
  draw(Puzzle(valley(), valley_diary()), Label { number: 1, level: :easy }).xml()
}

fn easy_3_key() -> List<Item> {
  paper.read(draw(maker.make(3, :easy), Label { number: 3, level: :easy }).xml())
}

test "the key gives the answer, the route and a panel for each entry" {
  svg = valley_key()
  expect svg.contains("The flock landed in square A2, at ")
  expect svg.contains("It set out from B3, facing west.")
  expect svg.contains(`class="route" points="69,9 9,9 9,69"`)
  expect (svg.count(">2 positions fit<"), svg.count(">1 position fits<")) == (2, 1)
  expect svg.contains(`class="ruled_out" transform="translate(150 90) rotate(0)"`)  // C2
}

test "printed in gray, the last panel's landing doesn't look like the journey that it rules out" {
  key = paper.read(valley_key())
  drawn = paper.groups(key, "panel")[2].filter(item => item.tag == "path")
  [ruled_out, landing] = drawn else panic("there aren't two arrows")
  expect ["fill", "stroke"].any(part => {
    landing.gray_of(part) is some(a)
      and ruled_out.gray_of(part) is some(b)
      and (a - b).abs() >= paper.clear_contrast
  })
}

test "the landing place's name can be read when the flock comes in from the south" {
  key = easy_3_key()
  expect key.any(item => item.words == "Trout Lake")
  expect not ink.faint_words(key).has("Trout Lake")
}

test "easy puzzle 3's windmill in F4 and lake in F5 aren't hidden by the route" {
  key = easy_3_key()
  expect ink.hidden_pictures(pupil.read_map(key).items) == []
}

test "the start's arrow stands out when the flock leaves to the south, under it" {
  expect ink.faint_arrows(easy_3_key()) == []
}
