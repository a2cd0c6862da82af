// Saves a pack's two files, so that the pupils' is never beside another pack's answers.
import file_changes { PendingFile, SaveOptions }
import io
import system
import tasks
import unix { FileControl }
import ./pack { Pack }
import ./pack_pages

// A save failed too late to keep the old pack.
pub data PupilsFileGone { cause: io.Error }

pub PupilsFileGone is Shown {
  fn text(self) -> LogLine {
    "{@cause}, and the old pupils' file has gone: it was removed for the new one, so make the pack again"
  }
}

data Document { name: Str, html: Str }
data Documents { pupils: Document, teacher: Document }

// Neither old file is touched until both new ones are on the disk, as drafts.
pub fn save(pack: Pack, path: Path, pupils_name: Str, teacher_name: Str) {
  (pupils_html, teacher_html) = (pack_pages.for_pupils(pack), pack_pages.for_teacher(pack))
  documents = Documents {
    pupils: Document { name: pupils_name, html: pupils_html },
    teacher: Document { name: teacher_name, html: teacher_html },
  }

  pupils_path: Path = "{path}/{pupils_name}"
  io.make_folders(path)
  folder = lock_quietly(path)
  if is_from_another_pack(pupils_path, pupils_html) {
    replace_another_pack(folder, documents, pupils_path)
  } else {
    with_drafts(folder, documents, :writable, (pupils, teacher) => commit(folder, pupils, teacher))
  }
}

// A list that's been edited makes another pack with the same file names.
fn is_from_another_pack(pupils_path: Path, new_html: Str) -> Bool {
  (io.read(pupils_path) != new_html.bytes) catch io.Error { reason: :missing, .. } { false }
}

// The old pupils' file has to go before its answers do. Since it's removed and not written over, it
// may be anything, even read-only or a link.
fn replace_another_pack(folder: io.Folder, documents: Documents, pupils_path: Path) {
  var is_removed = false  // Closing a draft can fail too, so a catch around commit wouldn't do.
  with_drafts(folder, documents, :anything, (pupils, teacher) => {
    io.remove(pupils_path, durable: false)
    is_removed = true
    commit(folder, pupils, teacher)
  }) catch cause {
    if is_removed { fail PupilsFileGone { cause } }
    fail cause
  }
}

// The pupils' file comes last, so that it's never beside the wrong answers if the run stops.
fn commit(folder: io.Folder, pupils: PendingFile, teacher: PendingFile) {
  folder.sync()  // Or a power cut could undo a removal, by this run or by one that was killed.
  teacher.commit()
  pupils.commit()
}

// Passes `finish` the pupils' draft and the teacher's.
fn with_drafts(
  folder: io.Folder,
  documents: Documents,
  pupils_overwrite: system.Overwrite,
  finish: fn(PendingFile, PendingFile) fails io.Error,
) {
  with_draft(folder, documents.teacher, :writable, teacher => {
    with_draft(folder, documents.pupils, pupils_overwrite, pupils => finish(pupils, teacher))
  })
}

// Writes a hidden file in full, and removes it again unless `finish` commits it.
fn with_draft(
  folder: io.Folder,
  document: Document,
  overwrite: system.Overwrite,
  finish: fn(PendingFile) fails io.Error,
) {
  options = SaveOptions { mode: 0o666, overwrite }  // The mode that io.save gives a new file.
  file_changes.with_uncommitted_file_in(folder, document.name, options, draft => {
    {
      draft.file.write_at(0, document.html)
      draft.file.sync()  // Some disks only say now that they're full.
    } catch reason {
      fail folder.error(document.name, reason)
    }

    finish(draft)
  })
}

// Takes turns with other runs, until the result is dropped. io.lock would do, but it logs a long
// wait, and standard error is only for a run that fails.
fn lock_quietly(path: Path) -> io.Folder {
  folder = io.Folder.open_to_edit(path)
  loop {
    match FileControl.flock(folder.handle, :exclusive) {
      :done | :failed(:unsupported) => return folder  // A disk without locks can still hold a pack.
      :failed(:busy) => if tasks.sleep(50ms) is not :woke { fail io.error(path, :canceled) }
      :failed(reason) => fail io.error(path, reason)
    }
  }
}
