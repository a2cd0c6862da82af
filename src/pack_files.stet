// Binds a pack's pages into two files that a browser prints in one go.
import markup
import ./key_sheet
import ./pack { Pack }
import ./puzzle_sheet

// Each SVG is a whole A4 page, so any margin or gap would spill onto another.
const print_style: Html = """
  <style>
  @page \{ size: A4; margin: 0 \}
  body \{ margin: 0 \}
  svg \{ display: block; break-inside: avoid \}
  svg + svg \{ break-before: page \}
  </style>
  """

pub fn for_pupils(pack: Pack) -> Text {
  var pages = List<Html>()
  for given in pack.assignments {
    (puzzle, pupil) = (given.puzzle, given.pupil)
    pages.push(
      puzzle_sheet.draw(puzzle.land, puzzle.entries, given.number, pupil.level, pupil.name)
    )
  }

  document("Where Did the Flock Land?", pages)
}

pub fn for_teacher(pack: Pack) -> Text {
  var pages = List<Html>()
  for given in pack.assignments {
    pages.push(key_sheet.draw(given.puzzle, given.number, given.pupil.level, given.pupil.name))
  }

  document("Where the Flock Landed: for the Teacher", pages)
}

fn document(title: Str, pages: [Html]) -> Text {
  html: Html = """
    <!doctype html>
    <html lang="en">
    <head><meta charset="utf-8"><title>{title}</title>{print_style}</head>
    <body>
    {pages}</body>
    </html>

    """
  html.xml()
}
