// Binds a pack's pages into two files that a browser prints in one go, and saves them.
import io
import markup
import tasks
import unix { FileControl }
import ./answer_sheet
import ./key_sheet
import ./pack { Pack }
import ./puzzle_sheet
import ./working
import ./working_sheet

// Each SVG is a whole A4 page, so any margin or gap would spill onto another.
const print_style: Html = """
  <style>
  @page \{ size: A4; margin: 0 \}
  body \{ margin: 0 \}
  svg \{ display: block; break-inside: avoid \}
  svg + svg \{ break-before: page \}
  </style>
  """

fn for_pupils(pack: Pack) -> Text {
  var pages = List<Html>()
  for given in pack.assignments {
    (land, entries, pupil) = (given.puzzle.land, given.puzzle.entries, given.pupil)
    starts = working.starts(land, entries).size
    pages.push(puzzle_sheet.draw(land, entries, given.number, pupil.level, pupil.name))
    pages.push(working_sheet.empty(starts, entries.size, given.number, pupil.level, pupil.name))
  }

  document("Where Did the Flock Land?", pages)
}

fn for_teacher(pack: Pack) -> Text {
  var pages: List<Html> = [answer_sheet.draw(pack)]
  for given in pack.assignments {
    pupil = given.pupil
    pages.push(key_sheet.draw(given.puzzle, given.number, pupil.level, pupil.name))
    pages.push(working_sheet.filled(given.puzzle, given.number, pupil.level, pupil.name))
  }

  document("Where the Flock Landed: for the Teacher", pages)
}

fn document(title: Str, pages: [Html]) -> Text {
  html: Html = """
    <!doctype html>
    <html lang="en">
    <head><meta charset="utf-8"><title>{title}</title>{print_style}</head>
    <body>
    {pages}</body>
    </html>

    """
  html.xml()
}

// A list that's been edited makes another pack with the same file names. The old pupils' file goes
// first and the new one comes last, so that it's never beside the wrong answers if the run stops.
pub fn save(pack: Pack, folder: Path, pupils_name: Str, teacher_name: Str) {
  (pupils_html, teacher_html) = (for_pupils(pack), for_teacher(pack))
  pupils_path: Path = "{folder}/{pupils_name}"
  io.make_folders(folder)
  _lock = lock_quietly(folder)
  is_stale = (io.read(pupils_path) != pupils_html.bytes) catch io.Error { reason: :missing, .. } {
    false
  }

  if is_stale { io.remove(pupils_path) }
  io.save("{folder}/{teacher_name}", teacher_html)
  io.save(pupils_path, pupils_html)
}

// Takes turns with other runs, until the result is dropped. io.lock would do, but it logs a long
// wait, and standard error is only for a run that fails.
fn lock_quietly(path: Path) -> io.Folder {
  folder = io.Folder.open_to_edit(path)
  loop {
    match FileControl.flock(folder.handle, :exclusive) {
      :done | :failed(:unsupported) => return folder  // A disk without locks can still hold a pack.
      :failed(:busy) => if tasks.sleep(50ms) is not :woke { fail io.error(path, :canceled) }
      :failed(reason) => fail io.error(path, reason)
    }
  }
}
