// Binds a pack's pages into two documents, each of which a browser prints in one go.
import markup
import ./answer_sheet
import ./key_sheet
import ./pack { Pack }
import ./puzzle_sheet
import ./working
import ./working_sheet

// Each SVG is a whole A4 page, so any margin or gap would spill onto another.
const print_style: Html = """
  <style>
  @page \{ size: A4; margin: 0 \}
  body \{ margin: 0 \}
  svg \{ display: block; break-inside: avoid \}
  svg + svg \{ break-before: page \}
  </style>
  """

pub fn for_pupils(pack: Pack) -> Text {
  var pages = List<Html>()
  for assignment in pack.assignments {
    (land, entries, pupil) = (assignment.puzzle.land, assignment.puzzle.entries, assignment.pupil)
    starts = working.starts(land, entries).size
    pages.push(puzzle_sheet.draw(land, entries, assignment.number, pupil.level, pupil.name))
    pages.push(
      working_sheet.empty(starts, entries.size, assignment.number, pupil.level, pupil.name)
    )
  }

  document("Where Did the Flock Land?", pages)
}

pub fn for_teacher(pack: Pack) -> Text {
  var pages: List<Html> = [answer_sheet.draw(pack)]
  for assignment in pack.assignments {
    pupil = assignment.pupil
    pages.push(key_sheet.draw(assignment.puzzle, assignment.number, pupil.level, pupil.name))
    pages.push(working_sheet.filled(assignment.puzzle, assignment.number, pupil.level, pupil.name))
  }

  document("Where the Flock Landed: for the Teacher", pages)
}

fn document(title: Str, pages: [Html]) -> Text {
  html: Html = """
    <!doctype html>
    <html lang="en">
    <head><meta charset="utf-8"><title>{title}</title>{print_style}</head>
    <body>
    {pages}</body>
    </html>

    """
  html.xml()
}
