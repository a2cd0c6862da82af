// The page that a teacher marks a whole class from.
import markup
import ./pack { Assignment, Pack }
import ./page { margin }
import ./story

const table_y = 106
const row_height = 26  // A full class fits on one page.
const font_size = 12

table Column | x: Int | title: Str {
  pupil_name | 50     | "Name"
  number     | 316    | "Number"
  level      | 396    | "Level"
  landing    | 456    | "Landed in"
  place      | 528    | "Place"
  start      | 636    | "Start"
  heading    | 686    | "Heading"
}

pub fn draw(pack: Pack) -> Html {
  var body = Column.all.map(column => cell(column, table_y, column.title, "bold"))
  for index, assignment in pack.assignments { body.push(row(assignment, index)) }
  page.titled(
    "Where the Flocks Landed: the Answers",
    pack.assignments.size.with_noun("pupil", "pupils"),
    body,
  )
}

fn row(assignment: Assignment, index: Size) -> Html {
  top = table_y + row_height * (index + 1)
  (pupil, puzzle) = (assignment.pupil, assignment.puzzle)
  name_room = Column.number.x - Column.pupil_name.x - 12
  cells: List<Html> = [
    page.fitted_name(Column.pupil_name.x, baseline(top), pupil.name, font_size, name_room),
    cell(:number, top, "{assignment.number}"),
    cell(:level, top, pupil.level.name),
    cell(:landing, top, puzzle.landing.square.reference(), "bold"),
    cell(:place, top, story.landing_name(puzzle, assignment.number), "bold"),
    cell(:start, top, puzzle.start.square.reference()),
    cell(:heading, top, puzzle.start.heading.name),
  ]
  shade: Literal = if index % 2 == 0 { "#f3f0e2" } else { "#fff" }
  """
    <g class="row">
    <rect x="{margin}" y="{top}" width="{page.width - 2 * margin}" height="{row_height}" fill="{shade}" stroke="#8f8a6e"/>
    {cells}</g>

    """
}

fn cell(column: Column, top: Int, words: Str, weight: Literal = "normal") -> Html {
  """
    <text x="{column.x}" y="{baseline(top)}" font-size="{font_size}" font-weight="{weight}">{words}</text>

    """
}

fn baseline(top: Int) -> Int { top + 17 }
