// Turns one script's migration into a patch and notes, once Python has checked the new text.
import ./index { Index }
import ./keywords { KeywordOrder }
import ./migrate { Finding, Migration }
import ./outcome { Note, Outcome, Patch }
import ./outline { Outline, Python }
import ./patch
import ./rewrite { Edit, Sketch }

pub data Script { name: Text, bytes: List<u8>, outline: Outline }

type Ending = no_edits | patched(Patch) | failed_check(why: Text)
data Attempt { findings: List<Finding>, ending: Ending }

// Whether each finding has a note, and any edits have a patch or the script is listed as a whole.
spec fn accounts_for(outcome: Outcome, name: Str, migration: Migration) -> Bool {
  has_notes = every finding in migration.findings {
    any note in outcome.for_a_person { note.script == name and note.line == finding.line }
  }

  has_patch = any made in outcome.patches { made.script == name }
  is_listed = any note in outcome.for_a_person { note.script == name and note.line is none }
  has_notes and (migration.edits.is_empty() or has_patch or is_listed)
}

pub fn migrate_script(edit outcome: Outcome, index: Index, script: Script, order: KeywordOrder) {
  claim accounts_for(outcome, script.name, migrate.migrate(index, script.outline, order))
    or accounts_for(
      outcome,
      script.name,
      migrate.migrate(index.doubting_methods(), script.outline, order),
    )

  // No earlier note is lost.
  claim (old outcome.for_a_person).is_prefix_of(outcome.for_a_person)

  whole = Attempt.of(index, script, order)

  // A method call that can't be written in this script mustn't cost the other calls their patch.
  if whole.ending is :failed_check(_) {
    functions_only = Attempt.of(index.doubting_methods(), script, order)
    if functions_only.ending is :patched(_) {
      return functions_only.record(script.name, edit outcome)
    }
  }

  whole.record(script.name, edit outcome)
}

fn Attempt.of(index: Index, script: Script, order: KeywordOrder) -> Attempt {
  claim result.findings == migrate.migrate(index, script.outline, order).findings

  // A script that has edits gets a patch of its own, or else fails a check.
  claim match result.ending {
    :no_edits => migrate.migrate(index, script.outline, order).edits.is_empty()
    :patched(made) => made.script == script.name
    :failed_check(_) => true
  }

  // A patch is made from the migrated text, and only once Python has checked that and its edits.
  claim before patch.between(_, original, patched) {
    original == script.bytes
      and last migrate.migrate returned migration
      and last all_read_back(edits) returned true
      and edits == migration.edits
      and last Python.encode(text, _) returned encoded
      and text == migration.text
      and patched == encoded
  }

  migration = migrate.migrate(index, script.outline, order)
  Attempt { findings: migration.findings, ending: checked_patch(script, migration) }
}

fn checked_patch(script: Script, migration: Migration) -> Ending {
  claim (result is :no_edits) == migration.edits.is_empty()
  claim if result is :patched(made) { made.script == script.name }

  if migration.edits.is_empty() { return :no_edits }
  if not all_read_back(migration.edits) {
    return :failed_check("Python wouldn't read a rewritten call as it was planned")
  }

  edited = Python.encode(migration.text, script.outline.encoding) catch e {
    return :failed_check("once rewritten in {script.outline.encoding}, {e}")
  }

  :patched(Patch {
    script: script.name,
    contents: patch.between(script.name, script.bytes, edited),
    calls_rewritten: migration.edits.size,
  })
}

fn Attempt.record(take self, name: Str, edit outcome: Outcome) {
  // Each finding gets a note, and no earlier note is lost.
  claim every finding in @findings {
    any note in outcome.for_a_person { note.script == name and note.line == finding.line }
  }

  claim (old outcome.for_a_person).is_prefix_of(outcome.for_a_person)

  // A patch is kept, and a script that failed a check is listed as a whole.
  claim if @ending is :patched(made) { outcome.patches.has(made) }
  claim if @ending is :failed_check(_) {
    any note in outcome.for_a_person { note.script == name and note.line is none }
  }

  for finding in @findings {
    message = "{finding.name}: {finding.reason.message()}"
    outcome.for_a_person.push(Note { script: name, line: finding.line, message })
  }

  match take @ending {
    :no_edits => {}
    :patched(made) => outcome.patches.push(made)
    :failed_check(why) => outcome.for_a_person.push(Note.not_migrated(name, why))
  }
}

fn all_read_back(edits: [Edit]) -> Bool {
  // **No edit skips its check.**
  claim if result {
    every made in edits { reads_back(made.sketch()) returned true }
  }

  var checked = Set<Sketch>()
  for made in edits {
    invariant every sketch in checked { reads_back(sketch) returned true }

    sketch = made.sketch()
    if not checked.has(sketch) and not reads_back(sketch) { return false }
    checked.add(sketch)
  }

  true
}

// The proofs don't cover punctuation, and a slip there may still parse, as `(x -1)` does.
fn reads_back(sketch: Sketch) -> Bool {
  words = Python.read_arguments(sketch.source) catch _ { return false }
  words == sketch.words
}
