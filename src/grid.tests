const c2 = Square { column: 2, row: 1 }

test "flying south, the pilot's left is the right of the page" {
  expect Heading.south.toward(:left) == :east
  expect Heading.south.toward(:right) == :west
}

test "each compass point leads to its own neighbor" {
  neighbors = Point.all.filter_map(point => c2.moved(point, 1, 4)?.reference())
  expect neighbors.join(" ") == "C3 D3 D2 D1 C1 B1 B2 B3"
}

test "there's nothing past any edge" { expect c2.moved(each(Point.all), 3, 4) is none }

expect c2.moved(:north, 2, 4) == Square { column: 2, row: 3 }
expect Square { column: 25, row: 25 }.reference() == "Z26"
expect positions(3).size == 36
