// What a run has to show for itself. Scripts are named by their paths below their folder.

pub data Patch { script: Text, contents: List<u8>, calls_rewritten: Int }

// A note with no line is about a whole file or folder.
pub data Note { script: Text, line: Int? = none, message: Text }

pub fn Note.not_migrated(script: Str, why: Str) -> Note {
  Note { script, message: "not migrated: {why}" }
}

pub data Outcome { scripts_read: Int = 0, patches: List<Patch> = [], for_a_person: List<Note> = [] }
