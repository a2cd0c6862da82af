import codec
import sha256
import ./paper

fn fingerprint(artwork: Html) -> Text { codec.hex(sha256.sha256(artwork.xml())[..8]) }

// The other tests go by each symbol's id. Only a person can see that "oak_wood" shows oaks, and
// that "plane" points up the page. So if you redraw one, look at a sheet, and then update these.
test "the pictures are the ones that were checked by eye" {
  expect fingerprint(terrain_symbols) == "077f4e7fe549891e"
  expect fingerprint(ornaments) == "9b63f65dcb5507df"
}

test "a sheet asks the browser for a whole A4 page, so that it isn't split over two" {
  sheet = paper.read(svg("A title", Label { number: 1, level: :easy }, []).xml())
  expect sheet[0].get("width") == "210mm" and sheet[0].get("height") == "297mm"
  expect sheet.filter(item => item.tag == "style").map(item => item.words)
    == [`@page { size: A4; margin: 0 }`]
}

test "a pupil's name is shown as written, beside the number and level" {
  name = each("O'Neill, Zoë", `Sam & "Jo" <pair>`, "&lt;</text>")
  label = Label { number: 7, level: :hard, pupil_name: name }
  texts = paper.texts(paper.read(svg("A title", label, []).xml()))
  expect texts.map(text => text.words) == ["A title", "Puzzle 7, hard", name]
}

test "a wide name is squeezed into its room, and a short one is left alone" {
  (name, length) = each(("W".repeat(40), "250"), ("王".repeat(40), "250"), ("Ann Lee", "none"))
  text = paper.read(fitted_name(0, 0, name, 12, 250).xml())[0]
  expect (text.get("textLength") else "none") == length
}

test "a bullet's second line is indented, and moves the next bullet down" {
  lines = paper.texts(paper.read(bullets(40, 100, ["One,\nand more.", "Two."]).xml()))
  expect lines.map(line => (line.spot.x, line.spot.y, line.words))
    == [(40.0, 100.0, "• One,"), (48.0, 117.0, "and more."), (40.0, 134.0, "• Two.")]
}
