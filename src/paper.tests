// Works out where everything in an SVG is printed, so that tests can ask what's beside what. It
// knows only as much SVG as the sheets use, and panics at unbalanced tags or a missing symbol.

// Where an element's origin is on the page, and how it's scaled and turned. y runs down the page.
pub data Spot { x: F64 = 0.0, y: F64 = 0.0, scale: F64 = 1.0, degrees: F64 = 0.0 }

pub data Item {
  tag: Text,
  attributes: Text,
  words: Text,  // Those between its tag and the next.
  spot: Spot,
  inside: Size = 0,  // How many of the items after it are inside it.
}

// Every element that's printed, in order. A symbol's words come after each `use` of it.
pub fn read(svg: Str) -> List<Item> {
  var items = List<Item>(), open = List<Size>(), symbols = Map<Text, List<Item>>()
  for piece in svg.split('<') {
    (source, some(words)) = piece.cut('>') else continue
    if source.strip_prefix("/") is some(tag) {
      index = open.pop() else panic("a tag is closed that isn't open")
      if items[index].tag != tag { panic("the tags don't match") }
      items[index].inside = items.size - index - 1
      if tag == "defs" { define(edit symbols, items.split_off(index)) }
      continue
    }

    parent = if open.last() is some(index) { items[index].spot } else { Spot {} }
    item = read_item(source, words, parent)
    if not source.ends_with("/") { open.push(items.size) }
    items.push(item)
    if item.picture() is some(id) and not open.any(index => items[index].tag == "defs") {
      for text in symbols.get(id) else panic("a symbol isn't defined") {
        items.push(Item { ..text, spot: item.spot.shifted(text.spot.x, text.spot.y) })
      }
    }
  }

  if not open.is_empty() { panic("a tag is never closed") }
  items
}

fn define(edit symbols: Map<Text, List<Item>>, definitions: [Item]) {
  for index, item in definitions {
    if item.get("id") is some(id) { symbols[id] = texts(definitions[index..][..item.inside + 1]) }
  }
}

fn read_item(source: Str, words: Str, parent: Spot) -> Item {
  var item = Item {
    tag: source.cut(' ').0,
    attributes: source.replace("'", `"`),
    words: unescaped(words),
    spot: parent,
  }

  for step in (item.get("transform") else "").split(')') {
    (name, some(arguments)) = step.trim().cut('(') else continue
    numbers = arguments.words().map(word => number(word))
    match name {
      "translate" => item.spot = item.spot.shifted(numbers[0], numbers[1])
      "scale" if numbers.size == 1 => item.spot.scale *= numbers[0]
      "rotate" if numbers.size == 1 => item.spot.degrees += numbers[0]
      else => panic("that transform isn't known")
    }
  }

  item.spot = item.spot.shifted(number(item.get("x") else "0"), number(item.get("y") else "0"))
  item
}

fn unescaped(words: Str) -> Text {
  quoted = words.replace("&#39;", "'").replace("&quot;", `"`)
  quoted.replace("&lt;", "<").replace("&gt;", ">").replace("&amp;", "&")
}

fn number(text: Str) -> F64 { text.to_float() else panic("that isn't a number") }

// Moves along the element's own axes, which turn and scale with it.
pub fn Spot.shifted(self, x: F64, y: F64) -> Spot {
  (sin, cos) = (@degrees.to_radians().sin(), @degrees.to_radians().cos())
  Spot { ..self, x: @x + @scale * (x * cos - y * sin), y: @y + @scale * (x * sin + y * cos) }
}

pub fn Spot.distance(self, other: Spot) -> F64 { (@x - other.x).hypot(@y - other.y) }

pub fn Item.get(self, name: Str) -> Text? { (try @attributes.cut_text(" {name}=\"").1).cut('"').0 }

pub fn Item.number(self, name: Str) -> F64 {
  number(@get(name) else panic("it lacks an attribute"))
}

// The corners of a polyline.
pub fn Item.points(self) -> List<Spot> {
  (@get("points") else panic("it has no points")).words().map(point => {
    (x, some(y)) = point.cut(',') else panic("that isn't a point")
    @spot.shifted(number(x), number(y))
  })
}

// The id of the symbol that it shows, if it's a `use`.
pub fn Item.picture(self) -> Text? {
  if @tag == "use" { (try @get("href")).trim_prefix("#") } else { none }
}

pub fn texts(items: [Item]) -> List<Item> { items.filter(item => item.tag == "text") }

// The contents of each element that has this class.
pub fn groups(items: [Item], class: Str) -> List<List<Item>> {
  var found = List<List<Item>>()
  for index, item in items {
    if item.inside > 0 and item.get("class") == class {
      found.push(items[index + 1..][..item.inside])
    }
  }

  found
}

pub fn nearest(items: [Item], spot: Spot) -> Item {
  items.min_by(item => item.spot.distance(spot)) else panic("the sheet lacks something")
}

// Grays that are this far apart are easy to tell from each other, even in small print.
pub const clear_contrast = 0.4

// How light a color such as "#c8402f" or "#666" is when it's printed in gray, from 0 to 1.
fn gray(color: Str) -> F64 {
  digits = color.strip_prefix("#") else panic("that color isn't known")
  width = digits.size / 3
  var lightness = 0.0
  for index, weight in [0.299, 0.587, 0.114] {
    value = digits[index * width..][..width].parse_digits(16) else panic("that color isn't known")
    lightness += weight * F64(value) / (if width == 1 { 15.0 } else { 255.0 })
  }

  lightness
}

// The gray of its own "fill" or "stroke", if it has one.
pub fn Item.gray_of(self, part: Str) -> F64? {
  color = try @get(part)
  if color == "none" { none } else { gray(color) }
}

// The source of each SVG in a pack's file.
pub fn pages(html: Str) -> List<Text> {
  html.split_text("<svg").list()[1..].map(rest => "<svg{rest.cut_text("</svg>").0}</svg>")
}

// The words in each row of a table, from the top down. Each goes under the nearest of the titles,
// so a row has one text for each title, which is empty for an empty cell.
pub fn table_under(titles: [Text], sheet: [Item]) -> List<List<Text>> {
  headings = texts(sheet).filter(text => titles.has(text.words))
  groups(sheet, "row").sorted_by(row => row[0].spot.y).map(row => titles.map(title => {
    texts(row)
      .filter(text => nearest(headings, text.spot).words == title)
      .map(text => text.words)
      .join(" ")
  }))
}
