// Saves the patches and the report in the --out folder.
import io
import ./outcome { Note, Outcome, Patch }
import ./report

const report_name = "report.txt"

// The report is saved last, so a folder that has one has every patch that it counts.
pub fn save(out: Path, edit outcome: Outcome) {
  folder = io.Folder.open_or_create(out)
  _lock = folder.lock()

  // A patch left by an earlier run could be applied by mistake, and any other file isn't ours.
  if not folder.list_names().is_empty() { fail io.error(out, :not_empty) }

  save_patches(folder, edit outcome)
  folder.save_new(report_name, report.of(outcome))
}

// Lists the scripts whose patches can't have their names, and drops those patches.
pub fn save_patches(out: io.Folder, edit outcome: Outcome) {
  // **Only saved patches are counted.**
  claim if succeeds {
    every made in outcome.patches { save_patch(out, made) returned true }
  }

  // A patch is only dropped if its script is listed as a whole, and no earlier note is lost.
  claim if succeeds {
    every made in old outcome.patches {
      outcome.patches.has(made)
        or any note in outcome.for_a_person { note.script == made.script and note.line is none }
    }
  }

  claim (old outcome.for_a_person).is_prefix_of(outcome.for_a_person)

  for made in replace(edit outcome.patches, []) {
    if save_patch(out, made) {
      outcome.patches.push(made)
    } else {
      why = "its patch can't be saved under that name"
      outcome.for_a_person.push(Note.not_migrated(made.script, why))
    }
  }
}

// Returns false if the name is too long for the disk, or clashes with something else in the output.
fn save_patch(out: io.Folder, made: Patch) -> Bool {
  claim if succeeds and result { io.Folder.save_new(data: made.contents) returned _ }

  // The report is saved last, so the disk can't tell that its name is taken.
  if made.script.starts_with("{report_name}/") { return false }

  {
    if made.script.cut_last('/') is (parent, some(_)) { out.make_folders(parent) }
    out.save_new("{made.script}.patch", made.contents)
  } catch io.Error { reason: :invalid | :exists | :not_folder | :is_folder, .. } {
    return false
  }

  true
}
