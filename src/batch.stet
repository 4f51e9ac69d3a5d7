// Migrates a folder of scripts. One that can't be handled is listed, and doesn't stop the others.
import io
import ./file_names
import ./index { Index }
import ./keywords { KeywordOrder }
import ./migrate
import ./outcome { Note, Outcome, Patch }
import ./outline { Outline, Python }
import ./own_modules { OwnModules }
import ./patch
import ./rewrite { Edit, Sketch }
import ./search { Search }

data Script { name: Text, bytes: List<u8>, outline: Outline }

pub fn migrate_folder(take index: Index, path: Path, order: KeywordOrder) -> Outcome {
  folder = io.Folder.open_to_read(path)
  Search { scripts: names, skipped } = Search.of(folder)
  var outcome = Outcome { for_a_person: skipped }
  namesakes = list_namesakes(edit outcome, index, names)

  own = OwnModules.of(names)
  var scripts = names.filter_map(name => read_script(edit outcome, folder, name))
  for script in scripts { index.learn_exports(script.name, script.outline) }
  for edit script in scripts {
    reaches_namesakes =
      not namesakes.is_empty() and own_modules.uses_sys_path(index, script.outline)
    on_path: List<Text> = if reaches_namesakes { namesakes } else { [] }
    own.mark_imports(script.name, on_path, edit script.outline)
  }

  index.learn_nicknames(scripts.flat_map(script => script.outline.aliases()))
  for script in scripts {
    Outcome { patches, for_a_person, .. } = outcome_for(index, script, order)
    outcome.patches.append(patches)
    outcome.for_a_person.append(for_a_person)
  }

  outcome
}

// Whether each finding has a note, and any edits have a patch or the script is listed as a whole.
spec fn accounts_for(outcome: Outcome, name: Str, migration: migrate.Migration) -> Bool {
  has_notes = every finding in migration.findings {
    any note in outcome.for_a_person { note.script == name and note.line == finding.line }
  }

  has_patch = any made in outcome.patches { made.script == name }
  is_listed = any note in outcome.for_a_person { note.script == name and note.line is none }
  has_notes and (migration.edits.is_empty() or has_patch or is_listed)
}

// A method call that can't be written in this script mustn't cost the other calls their patch.
fn outcome_for(index: Index, script: Script, order: KeywordOrder) -> Outcome {
  claim accounts_for(result, script.name, migrate.migrate(index, script.outline, order))
    or accounts_for(
      result,
      script.name,
      migrate.migrate(index.doubting_methods(), script.outline, order),
    )

  var whole = Outcome {}
  migrate_script(edit whole, index, script, order)
  if whole.for_a_person.all(note => note.line is not none) { return whole }

  var functions_only = Outcome {}
  migrate_script(edit functions_only, index.doubting_methods(), script, order)
  if functions_only.patches.is_empty() { whole } else { functions_only }
}

fn skip(edit outcome: Outcome, name: Str, why: Str) {
  outcome.for_a_person.push(Note.not_migrated(name, why))
}

// Lists the modules that have the library's name, and returns the names that they're imported by.
fn list_namesakes(edit outcome: Outcome, index: Index, files: [Text]) -> List<Text> {
  var names = List<Text>()
  for file in files {
    if file_names.module_name(file) is some(name) and index.has_path(name) {
      message = "it has the library's name, so calls that may reach it are only listed"
      outcome.for_a_person.push(Note { script: file, message })
      names.push_unique(name)
    }
  }

  names
}

fn read_script(edit outcome: Outcome, folder: io.Folder, name: Str) -> Script? {
  bytes = folder.read(name) catch e {
    skip(edit outcome, name, "{e}")
    return none
  }

  found = Python.outline(bytes) catch e {
    skip(edit outcome, name, "{e}")
    return none
  }

  outcome.scripts_read += 1
  Script { name, bytes, outline: found }
}

fn migrate_script(edit outcome: Outcome, index: Index, script: Script, order: KeywordOrder) {
  // Each finding gets a note, and no earlier note is lost.
  claim every finding in migrate.migrate(index, script.outline, order).findings {
    any note in outcome.for_a_person { note.script == script.name and note.line == finding.line }
  }

  claim (old outcome.for_a_person).is_prefix_of(outcome.for_a_person)

  // A script that has edits gets a patch, or else is listed as a whole.
  claim migrate.migrate(index, script.outline, order).edits.is_empty()
    or (any made in outcome.patches { made.script == script.name })
    or any note in outcome.for_a_person { note.script == script.name and note.line is none }

  // A patch is made from the migrated text, and only once Python has checked that and its edits.
  claim before patch.between(_, original, patched) {
    original == script.bytes
      and last migrate.migrate returned migration
      and last all_read_back(edits) returned true
      and edits == migration.edits
      and last Python.encode(text, _) returned encoded
      and text == migration.text
      and patched == encoded
  }

  migration = migrate.migrate(index, script.outline, order)
  for finding in migration.findings {
    message = "{finding.name}: {finding.reason.message()}"
    outcome.for_a_person.push(Note { script: script.name, line: finding.line, message })
  }

  if migration.edits.is_empty() { return }
  if not all_read_back(migration.edits) {
    return skip(
      edit outcome,
      script.name,
      "Python wouldn't read a rewritten call as it was planned",
    )
  }

  edited = Python.encode(migration.text, script.outline.encoding) catch e {
    return skip(edit outcome, script.name, "once rewritten in {script.outline.encoding}, {e}")
  }

  outcome.patches.push(Patch {
    script: script.name,
    contents: patch.between(script.name, script.bytes, edited),
    calls_rewritten: migration.edits.size,
  })
}

fn all_read_back(edits: [Edit]) -> Bool {
  // **No edit skips its check.**
  claim if result {
    every made in edits { reads_back(made.sketch()) returned true }
  }

  var checked = Set<Sketch>()
  for made in edits {
    invariant every sketch in checked { reads_back(sketch) returned true }

    sketch = made.sketch()
    if not checked.has(sketch) and not reads_back(sketch) { return false }
    checked.add(sketch)
  }

  true
}

// The proofs don't cover punctuation, and a slip there may still parse, as `(x -1)` does.
fn reads_back(sketch: Sketch) -> Bool {
  words = Python.read_arguments(sketch.source) catch _ { return false }
  words == sketch.words
}
