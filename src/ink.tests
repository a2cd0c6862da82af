// Works out how well something stands out on a sheet that's printed in gray. It knows the
// rectangles, discs and wide lines that are painted under or over it, but not the pictures.
import ./paper { Item, Spot }

// An upright rectangle of one color. `order` is its element's index on the sheet.
data Patch { order: Size, top_left: Spot, bottom_right: Spot, gray: F64, opacity: F64 }

type Ink { patches: List<Patch> }

fn Ink.new(sheet: [Item]) -> Ink {
  var patches = List<Patch>()
  for order, item in sheet {
    for (top_left, bottom_right) in boxes(item) {
      gray = item.gray_of(if item.tag == "polyline" { "stroke" } else { "fill" }) else continue
      opacity = if item.get("opacity") is none { 1.0 } else { item.number("opacity") }
      patches.push(Patch { order, top_left, bottom_right, gray, opacity })
    }
  }

  Ink { patches }
}

// A disc counts as the square around it, and a line as a box around each of its pieces.
fn boxes(item: Item) -> List<(Spot, Spot)> {
  match item.tag {
    "rect" => [(item.spot, item.spot.shifted(item.number("width"), item.number("height")))]
    "circle" => {
      center = item.spot.shifted(item.number("cx"), item.number("cy"))
      [box_around(center, center, item.number("r"))]
    }
    "polyline" => {
      (points, reach) = (item.points(), item.number("stroke-width") / 2.0)
      List.filled_by(points.size - 1, index => box_around(points[index], points[index + 1], reach))
    }
    else => []
  }
}

fn box_around(a: Spot, b: Spot, reach: F64) -> (Spot, Spot) {
  top_left = Spot { ..a, x: min(a.x, b.x), y: min(a.y, b.y) }
  bottom_right = Spot { ..a, x: max(a.x, b.x), y: max(a.y, b.y) }
  (top_left.shifted(-reach, -reach), bottom_right.shifted(reach, reach))
}

fn Patch.covers(self, spot: Spot) -> Bool {
  @top_left.x <= spot.x < @bottom_right.x and @top_left.y <= spot.y < @bottom_right.y
}

// How much lighter or darker the spot ends up because element number `order` puts this gray on it.
fn Ink.contrast(self, order: Size, spot: Spot, gray: F64) -> F64 {
  var behind = 1.0, showing = 1.0
  for patch in @patches {
    if not patch.covers(spot) { continue }
    if patch.order < order {
      behind += (patch.gray - behind) * patch.opacity
    } else {
      showing *= 1.0 - patch.opacity
    }
  }

  (gray - behind).abs() * showing
}

// The words that don't stand out. Each line is judged at one spot, just above its anchor.
pub fn faint_words(sheet: [Item]) -> List<Text> {
  ink = Ink(sheet)
  usual = sheet[0].gray_of("fill") else panic("the sheet has no color for its words")
  var faint = List<Text>()
  for order, item in sheet {
    if item.tag != "text" { continue }
    contrast = ink.contrast(order, item.spot.shifted(0.0, -3.0), item.gray_of("fill") else usual)
    if contrast < paper.clear_contrast { faint.push(item.words) }
  }

  faint
}

// The kinds of the key's arrows whose outlines don't stand out.
pub fn faint_arrows(key: [Item]) -> List<Text> {
  ink = Ink(key)
  var faint = List<Text>()
  for order, item in key {
    if item.tag != "path" { continue }
    (some(kind), some(outline)) =
      (item.get("class"), item.gray_of("stroke")) else panic("that isn't an arrow")
    if ink.contrast(order, item.spot, outline) < paper.clear_contrast { faint.push(kind) }
  }

  faint
}

// The pictures on a map whose middles have something solid drawn over them. The middle has the
// boat, the island, the church or the mill, which is what tells one landmark from another.
pub fn hidden_pictures(map: [Item]) -> List<Text> {
  var hidden = List<Text>(), above = List<(Spot, Spot)>()
  for item in reverse map {
    if item.tag == "path" or item.picture() == "plane" {
      above.push(box_around(item.spot, item.spot, 25.0))  // No arrow or wing reaches further.
    } else if item.picture() is some(id) {
      (from, to) = (item.spot.shifted(22.0, 13.0), item.spot.shifted(45.0, 46.0))
      if above.any(((a, b)) => a.x < to.x and from.x < b.x and a.y < to.y and from.y < b.y) {
        hidden.push(id)
      }
    } else if item.get("opacity") is none and item.get("fill") != "none" {
      above += boxes(item)
    }
  }

  hidden
}
