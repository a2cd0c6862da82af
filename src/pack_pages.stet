// Binds a pack's pages into two documents, each of which a browser prints in one go.
import markup
import ./answer_sheet
import ./key_sheet
import ./pack { Assignment, Pack }
import ./page { Label }
import ./puzzle_sheet
import ./working
import ./working_sheet

// Each SVG is a whole A4 page, so any margin or gap would spill onto another.
const print_style: Html = """
  <style>
  @page \{ size: A4; margin: 0 \}
  body \{ margin: 0 \}
  svg \{ display: block; break-inside: avoid \}
  svg + svg \{ break-before: page \}
  </style>
  """

// These sheets are handed parts of a puzzle and never the Puzzle, which holds the answer.
pub fn for_pupils(pack: Pack) -> Text {
  var pages = List<Html>()
  for assignment in pack.assignments {
    (land, entries) = (assignment.puzzle.land, assignment.puzzle.entries)
    label = label_for(assignment)
    pages.push(puzzle_sheet.draw(land, entries, label))
    pages.push(working_sheet.empty(working.starts(land, entries).size, entries.size, label))
  }

  document("Where Did the Flock Land?", pages)
}

pub fn for_teacher(pack: Pack) -> Text {
  var pages: List<Html> = [answer_sheet.draw(pack)]
  for assignment in pack.assignments {
    label = label_for(assignment)
    pages.push(key_sheet.draw(assignment.puzzle, label))
    pages.push(working_sheet.filled(assignment.puzzle, label))
  }

  document("Where the Flock Landed: for the Teacher", pages)
}

fn label_for(assignment: Assignment) -> Label {
  pupil = assignment.pupil
  Label { number: assignment.number, level: pupil.level, pupil_name: pupil.name }
}

fn document(title: Str, pages: [Html]) -> Text {
  html: Html = """
    <!doctype html>
    <html lang="en">
    <head><meta charset="utf-8"><title>{title}</title>{print_style}</head>
    <body>
    {pages}</body>
    </html>

    """
  html.xml()
}
