// Saves a pack's two files, so that the pupils' is never beside another pack's answers.
import file_changes { PendingFile, SaveOptions }
import io
import system
import tasks
import unix { FileControl }
import ./pack { Pack }
import ./pack_pages

// A save failed too late to keep the old pack.
pub data PupilsFileGone { cause: io.Error }

pub PupilsFileGone is Shown {
  fn text(self) -> LogLine {
    "{@cause}, and the old pupils' file has gone: it was removed for the new one, so make the pack again"
  }
}

// A list that's been edited makes another pack with the same file names. Neither old file is
// touched until both new ones are on the disk. Then the old pupils' file goes first and the new one
// comes last, so that it's never beside the wrong answers if the run stops.
pub fn save(pack: Pack, path: Path, pupils_name: Str, teacher_name: Str) {
  (pupils_html, teacher_html) = (pack_pages.for_pupils(pack), pack_pages.for_teacher(pack))
  pupils_path: Path = "{path}/{pupils_name}"
  io.make_folders(path)
  folder = lock_quietly(path)
  is_stale = (io.read(pupils_path) != pupils_html.bytes) catch io.Error { reason: :missing, .. } {
    false
  }

  // Another pack's file is removed, so it may be read-only or a link.
  overwrite: system.Overwrite = if is_stale { :anything } else { :writable }
  var is_removed = false
  with_draft(folder, teacher_name, teacher_html, :writable, teacher => {
    with_draft(folder, pupils_name, pupils_html, overwrite, pupils => {
      if is_stale {
        io.remove(pupils_path, durable: false)
        is_removed = true
      }

      folder.sync()  // Or a power cut could undo the removal, or that of a run which was killed.
      teacher.commit()
      pupils.commit()
    })
  }) catch cause {
    if is_removed { fail PupilsFileGone { cause } }
    fail cause
  }
}

// Writes a hidden file in full, and removes it again unless `finish` commits it.
fn with_draft<E>(
  folder: io.Folder,
  name: Str,
  html: Str,
  overwrite: system.Overwrite,
  finish: fn(PendingFile) fails E | io.Error,
) {
  options = SaveOptions { mode: 0o666, overwrite }  // The mode that io.save gives a new file.
  file_changes.with_uncommitted_file_in(folder, name, options, draft => {
    {
      draft.file.write_at(0, html)
      draft.file.sync()  // Some disks only say now that they're full.
    } catch reason {
      fail folder.error(name, reason)
    }

    finish(draft)
  })
}

// Takes turns with other runs, until the result is dropped. io.lock would do, but it logs a long
// wait, and standard error is only for a run that fails.
fn lock_quietly(path: Path) -> io.Folder {
  folder = io.Folder.open_to_edit(path)
  loop {
    match FileControl.flock(folder.handle, :exclusive) {
      :done | :failed(:unsupported) => return folder  // A disk without locks can still hold a pack.
      :failed(:busy) => if tasks.sleep(50ms) is not :woke { fail io.error(path, :canceled) }
      :failed(reason) => fail io.error(path, reason)
    }
  }
}
