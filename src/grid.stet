// Squares, compass directions and the pilot's left and right.
import ./meaning

pub const max_size = 26  // Each column is named by one letter.

pub type MapSize = Int where 1 <= it <= max_size
pub type Coordinate = Int where 0 <= it < max_size
pub type Distance = Int where 1 <= it < max_size
type Step = Int where -1 <= it <= 1

// A point of the compass, and how far east and north the next square that way is.
pub table Point | eastward: Step | northward: Step {
  north         | 0              | 1
  north_east    | 1              | 1
  east          | 1              | 0
  south_east    | 1              | -1
  south         | 0              | -1
  south_west    | -1             | -1
  west          | -1             | 0
  north_west    | -1             | 1
}

// The plane only flies along rows and columns.
pub table Heading | point: Point | degrees: Int {
  north           | :north       | 0
  east            | :east        | 90
  south           | :south       | 180
  west            | :west        | 270
}

// A way to look or to steer, from the pilot's seat.
pub type Side = ahead | left | right

pub fn Heading.toward(self, side: Side) -> Heading {
  // Bearings grow clockwise, so a right turn adds 90 degrees.
  claim (result.degrees - @degrees).floor_mod(360) == match side {
    :ahead => 0
    :right => 90
    :left => 270
  }

  match side {
    :ahead => self
    :left => match self {
      :north => :west
      :west => :south
      :south => :east
      :east => :north
    }
    :right => match self {
      :north => :east
      :east => :south
      :south => :west
      :west => :north
    }
  }
}

// The cross product, which is 1 if `to` is a quarter turn anticlockwise of `from` on the map.
spec fn cross(from: Point, to: Point) -> Int {
  from.eastward * to.northward - from.northward * to.eastward
}

// The pilot's hands are never swapped on the map, even when the plane flies down the page.
claim every heading: Heading {
  cross(heading.point, heading.toward(:left).point) == 1
    and cross(heading.point, heading.toward(:right).point) == -1
}

// As in a grid reference, columns count from the west edge and rows from the south edge.
pub data Square { column: Coordinate, row: Coordinate }

// Where the plane is, and which way it points.
pub data Position { square: Square, heading: Heading }

pub fn Square.is_within(self, size: MapSize) -> Bool { @column < size and @row < size }

// Returns none if that would be past the edge of the map.
pub fn Square.moved(self, point: Point, distance: Distance, size: MapSize) -> Square? {
  claim if result is some(square) { square.is_within(size) }
  claim every square: Square {
    (result == square)
      == (meaning.is_on_map(square, size) and meaning.lies_toward(square, self, point, distance))
  }

  column = @column + point.eastward * distance
  row = @row + point.northward * distance
  if 0 <= column < size and 0 <= row < size { Square { column, row } } else { none }
}

pub fn column_letter(column: Coordinate) -> Text { "{Char('A' + u8(column))}" }

// Such as "C4".
pub fn Square.reference(self) -> Text { "{column_letter(@column)}{@row + 1}" }

// Such as "C4(S)".
pub fn Position.reference(self) -> Text {
  "{@square.reference()}({@heading.name.first_bytes(1).upper_ascii()})"
}

pub fn squares(size: MapSize) -> List<Square> {
  claim every square: Square { result.has(square) == square.is_within(size) }
  claim result.all_distinct(square => square)

  var found = List<Square>()
  for row in 0..size {
    for column in 0..size {
      invariant every square: Square {
        found.has(square)
          == ((square.column < size and square.row < row)
            or (square.row == row and square.column < column))
      }

      found.push(Square { column, row })
    }
  }

  found
}

pub fn positions(size: MapSize) -> List<Position> {
  claim every position: Position { result.has(position) == position.square.is_within(size) }
  claim result.all_distinct(position => position)

  all_squares = squares(size)
  var found = List<Position>()
  for index, square in all_squares {
    invariant every position: Position {
      found.has(position) == all_squares[..index].has(position.square)
    }

    found += Heading.all.map(heading => Position { square, heading })
  }

  found
}
