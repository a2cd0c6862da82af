// The table of starts: an empty one for a pupil's working, and a filled one for the teacher.
import markup
import ./mark { Mark }
import ./page { Label, margin }
import ./puzzle { Puzzle }
import ./story
import ./wording
import ./working { Failure, Row }

const table_y = 232
const table_width = page.width - 2 * margin
const row_height = 34      // A hard puzzle's 24 starts fit on one page.
const entries_width = 504  // The entries' columns share this, and the reason has the rest.
const reason_x = margin + entries_width

// It's handed neither the map nor the diary, so it can't give a start away. For the same reason,
// its example is a square that's on no level's map.
pub fn empty(starts: Size, entries: Size, label: Label) -> Html {
  help = page.bullets(margin, 138, [
    "A start is a square and a direction. Find all that fit entry 1, and write each in its own row, under “Entry 1”.",
    "Write the square, and then N, E, S or W for the way the plane faces. On a larger map, Z20(S) would be Z20, facing south.",
    "Follow the diary along each row. Under each entry, write where the plane is after that entry.",
    "If an entry doesn't fit, put a cross in its box and stop. In the last column, say why: the plane flew off the map,\n"
      + "the pilot looked past the edge, she saw something else, or she was facing another way. One row will reach the end.",
  ])
  rows = List.filled_by(starts, index => ruled_row(row_top(index), entries, []))
  page.svg("Your Working", label, [help, headings(starts, entries)] + rows)
}

pub fn filled(puzzle: Puzzle, label: Label) -> Html {
  rows = working.rows(puzzle.land, puzzle.entries)
  entries = puzzle.entries.size
  place = story.landing_name(puzzle, label.number)
  help = page.bullets(margin, 138, [
    "Each row follows one start. A box has the plane's square and heading after that entry.",
    "A cross marks the entry that rules the start out.",
    "The real journey is in bold, inside a heavy outline.",
  ])
  var body: List<Html> = [help, headings(rows.size, entries)]
  for index, row in rows { body.push(filled_row(row, row_top(index), entries, place)) }
  page.svg("The Working, Filled In", label, body)
}

fn row_top(index: Size) -> Int { table_y + row_height * (index + 1) }
fn column_x(index: Size, entries: Size) -> Int { margin + index * entries_width / entries }

fn headings(starts: Size, entries: Size) -> Html {
  titles = List.filled_by(entries, index => cell(index, entries, table_y, "Entry {index + 1}"))
  """
    {page.heading(margin, 116, "{starts} starts fit entry 1.")}<g font-weight="bold">
    {titles}{last_cell(table_y, "Why this start failed")}</g>

    """
}

fn filled_row(row: Row, top: Int, entries: Size, place: Str) -> Html {
  done = row.positions.size
  cells = List.filled_by(done, index => cell(index, entries, top, row.positions[index].reference()))
  contents: Html = if row.failure is some(failure) {
    crossed: Text = if failure is :wrong_view(at, _) { "{at.reference()} ×" } else { "×" }
    """
      <rect x="{column_x(done, entries)}" y="{top}" width="{entries_width / entries}" height="{row_height}" fill="#e2e2e2"/>
      {cells}{cell(done, entries, top, crossed)}{last_cell(top, reason(failure))}
      """
  } else {
    """
      <rect x="{margin}" y="{top + 1}" width="{table_width}" height="{row_height - 2}" fill="{Mark.flock.fill}" stroke="{Mark.flock.outline}" stroke-width="3"/>
      <g font-weight="bold">{cells}{last_cell(top, "landed at {place}")}</g>
      """
  }

  ruled_row(top, entries, [contents])
}

fn reason(failure: Failure) -> Text {
  match failure {
    :off_map => "flew off the map"
    :wrong_view(_, :past_edge) => "looked past the edge"
    :wrong_view(_, :saw(terrain)) => "saw {wording.terrain_words(terrain)}"
    :wrong_view(_, :was_facing(heading)) => "was facing {heading.name}"
  }
}

fn ruled_row(top: Int, entries: Size, contents: [Html]) -> Html {
  var boxes = List.filled_by(
    entries,
    index => outline(column_x(index, entries), top, entries_width / entries),
  )
  boxes.push(outline(reason_x, top, table_width - entries_width))
  """
    <g class="row">
    {contents}{boxes}</g>

    """
}

fn outline(x: Int, top: Int, width: Int) -> Html {
  """
    <rect x="{x}" y="{top}" width="{width}" height="{row_height}" fill="none" stroke="#57503f"/>

    """
}

fn cell(index: Size, entries: Size, top: Int, words: Str) -> Html {
  centered(column_x(index, entries) + entries_width / entries / 2, top, words)
}

fn last_cell(top: Int, words: Str) -> Html {
  centered((reason_x + margin + table_width) / 2, top, words)
}

fn centered(x: Int, top: Int, words: Str) -> Html {
  """
    <text x="{x}" y="{top + 22}" font-size="12.5" text-anchor="middle">{words}</text>

    """
}
