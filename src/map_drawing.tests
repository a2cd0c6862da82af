import ./fixtures { valley }

test "north is at the top, and the references line up with their squares" {
  svg = Frame { x: 0, y: 0, width: 180, font_size: 12 }.around(3, tiles(valley())).xml()
  expect svg.contains(`<use href="#pine_wood" x="0" y="0"/>`)     // A3
  expect svg.contains(`<use href="#oak_wood" x="120" y="120"/>`)  // C1
  expect svg.contains(`<text x="150" y="194">C</text>`)
  expect svg.contains(`<text x="-11" y="34">3</text>`)
}
