// Binds a pack's pages into two files that a browser prints in one go, and saves them.
import file_changes { PendingFile, SaveOptions }
import io
import markup
import system
import tasks
import unix { FileControl }
import ./answer_sheet
import ./key_sheet
import ./pack { Pack }
import ./puzzle_sheet
import ./working
import ./working_sheet

// Each SVG is a whole A4 page, so any margin or gap would spill onto another.
const print_style: Html = """
  <style>
  @page \{ size: A4; margin: 0 \}
  body \{ margin: 0 \}
  svg \{ display: block; break-inside: avoid \}
  svg + svg \{ break-before: page \}
  </style>
  """

fn for_pupils(pack: Pack) -> Text {
  var pages = List<Html>()
  for assignment in pack.assignments {
    (land, entries, pupil) = (assignment.puzzle.land, assignment.puzzle.entries, assignment.pupil)
    starts = working.starts(land, entries).size
    pages.push(puzzle_sheet.draw(land, entries, assignment.number, pupil.level, pupil.name))
    pages.push(
      working_sheet.empty(starts, entries.size, assignment.number, pupil.level, pupil.name)
    )
  }

  document("Where Did the Flock Land?", pages)
}

fn for_teacher(pack: Pack) -> Text {
  var pages: List<Html> = [answer_sheet.draw(pack)]
  for assignment in pack.assignments {
    pupil = assignment.pupil
    pages.push(key_sheet.draw(assignment.puzzle, assignment.number, pupil.level, pupil.name))
    pages.push(working_sheet.filled(assignment.puzzle, assignment.number, pupil.level, pupil.name))
  }

  document("Where the Flock Landed: for the Teacher", pages)
}

fn document(title: Str, pages: [Html]) -> Text {
  html: Html = """
    <!doctype html>
    <html lang="en">
    <head><meta charset="utf-8"><title>{title}</title>{print_style}</head>
    <body>
    {pages}</body>
    </html>

    """
  html.xml()
}

// A save failed too late to keep the old pack.
pub data PupilsFileGone { cause: io.Error }

pub PupilsFileGone is Shown {
  fn text(self) -> LogLine {
    "{@cause}, and the old pupils' file has gone: it was removed for the new one, so make the pack again"
  }
}

// A list that's been edited makes another pack with the same file names. Neither old file is
// touched until both new ones are on the disk. Then the old pupils' file goes first and the new one
// comes last, so that it's never beside the wrong answers if the run stops.
pub fn save(pack: Pack, path: Path, pupils_name: Str, teacher_name: Str) {
  (pupils_html, teacher_html) = (for_pupils(pack), for_teacher(pack))
  pupils_path: Path = "{path}/{pupils_name}"
  io.make_folders(path)
  folder = lock_quietly(path)
  is_stale = (io.read(pupils_path) != pupils_html.bytes) catch io.Error { reason: :missing, .. } {
    false
  }

  // Another pack's file is removed, so it may be read-only or a link.
  overwrite: system.Overwrite = if is_stale { :anything } else { :writable }
  var is_removed = false
  with_draft(folder, teacher_name, teacher_html, :writable, teacher => {
    with_draft(folder, pupils_name, pupils_html, overwrite, pupils => {
      if is_stale {
        io.remove(pupils_path, durable: false)
        is_removed = true
      }

      folder.sync()  // Or a power cut could undo the removal, or that of a run which was killed.
      teacher.commit()
      pupils.commit()
    })
  }) catch cause {
    if is_removed { fail PupilsFileGone { cause } }
    fail cause
  }
}

// Writes a hidden file in full, and removes it again unless `finish` commits it.
fn with_draft<E>(
  folder: io.Folder,
  name: Str,
  html: Str,
  overwrite: system.Overwrite,
  finish: fn(PendingFile) fails E | io.Error,
) {
  options = SaveOptions { mode: 0o666, overwrite }  // The mode that io.save gives a new file.
  file_changes.with_uncommitted_file_in(folder, name, options, draft => {
    {
      draft.file.write_at(0, html)
      draft.file.sync()  // Some disks only say now that they're full.
    } catch reason {
      fail folder.error(name, reason)
    }

    finish(draft)
  })
}

// Takes turns with other runs, until the result is dropped. io.lock would do, but it logs a long
// wait, and standard error is only for a run that fails.
fn lock_quietly(path: Path) -> io.Folder {
  folder = io.Folder.open_to_edit(path)
  loop {
    match FileControl.flock(folder.handle, :exclusive) {
      :done | :failed(:unsupported) => return folder  // A disk without locks can still hold a pack.
      :failed(:busy) => if tasks.sleep(50ms) is not :woke { fail io.error(path, :canceled) }
      :failed(reason) => fail io.error(path, reason)
    }
  }
}
