// Migrates a folder of scripts. One that can't be handled is listed, and doesn't stop the others.
import io
import printf
import ./index { Index }
import ./keywords { KeywordOrder }
import ./migrate
import ./outline { Outline, Python }
import ./own_modules { OwnModules }
import ./patch
import ./rewrite { Edit, Sketch }

pub const report_name = "report.txt"

// Scripts are named by their paths below the folder.
pub data Patch { script: Text, contents: List<u8>, calls_rewritten: Int }
pub data Note { script: Text, line: Int? = none, message: Text }

pub data Outcome { scripts_read: Int = 0, patches: List<Patch> = [], for_a_person: List<Note> = [] }

data Script { name: Text, bytes: List<u8>, outline: Outline }

pub fn migrate_folder(take index: Index, path: Path, order: KeywordOrder) -> Outcome {
  folder = io.Folder.open_to_read(path)
  var outcome = Outcome {}
  names = outcome.find_scripts(folder)
  namesakes = outcome.list_namesakes(index, names)

  own = OwnModules.of(names)
  var scripts = names.filter_map(name => outcome.read_script(folder, name))
  for script in scripts { index.learn_exports(script.name, script.outline) }
  for edit script in scripts {
    reaches_namesakes =
      not namesakes.is_empty() and own_modules.uses_sys_path(index, script.outline)
    on_path: List<Text> = if reaches_namesakes { namesakes } else { [] }
    own.mark_imports(script.name, on_path, edit script.outline)
  }

  index.learn_nicknames(scripts.flat_map(script => script.outline.aliases()))
  for script in scripts {
    Outcome { patches, for_a_person, .. } = outcome_for(index, script, order)
    outcome.patches.append(patches)
    outcome.for_a_person.append(for_a_person)
  }

  outcome
}

// Whether each finding has a note, and any edits have a patch or the script is listed as a whole.
spec fn accounts_for(outcome: Outcome, name: Str, migration: migrate.Migration) -> Bool {
  has_notes = every finding in migration.findings {
    any note in outcome.for_a_person { note.script == name and note.line == finding.line }
  }

  has_patch = any made in outcome.patches { made.script == name }
  is_listed = any note in outcome.for_a_person { note.script == name and note.line is none }
  has_notes and (migration.edits.is_empty() or has_patch or is_listed)
}

// A method call that can't be written in this script mustn't cost the other calls their patch.
fn outcome_for(index: Index, script: Script, order: KeywordOrder) -> Outcome {
  claim accounts_for(result, script.name, migrate.migrate(index, script.outline, order))
    or accounts_for(
      result,
      script.name,
      migrate.migrate(index.doubting_methods(), script.outline, order),
    )

  var whole = Outcome {}
  whole.migrate_script(index, script, order)
  if whole.for_a_person.all(note => note.line is not none) { return whole }

  var functions_only = Outcome {}
  functions_only.migrate_script(index.doubting_methods(), script, order)
  if functions_only.patches.is_empty() { whole } else { functions_only }
}

fn Outcome.skip(edit self, name: Str, why: Str) {
  @for_a_person.push(Note { script: name, message: "not migrated: {why}" })
}

fn is_searched(path: Str) -> Bool { not is_hidden(path) and base_name(path) != "site-packages" }

fn is_hidden(path: Str) -> Bool { base_name(path).starts_with(".") }

fn base_name(path: Str) -> Str { path.cut_last('/').1 else path }

fn extension(path: Str) -> Text { (base_name(path).cut_last('.').1 else "").lower_ascii() }

fn has_python_extension(path: Str) -> Bool { extension(path) is "py" | "pyw" }

// Whether a hidden folder has scripts, and isn't git's, Jupyter's or a virtual environment.
fn hides_scripts(folder: io.Folder, hidden: Str) -> Bool {
  if base_name(hidden) is ".git" | ".ipynb_checkpoints" { return false }
  if folder.list_names(hidden).has("pyvenv.cfg") { return false }

  // Unlike a walk, this stops at the first script, since the folder may hold years of backups.
  var pending: List<Text> = [hidden]
  while pending.pop() is some(below) {
    for entry in folder.list(below) {
      if entry.stat.kind == :folder {
        pending.push("{below}/{entry.name}")
      } else if has_python_extension(entry.name) {
        return true
      }
    }
  }

  false
}

// Linux looks no further than this for a script's interpreter, and the file may be a huge image.
const max_shebang_bytes = 256

fn has_python_shebang(folder: io.Folder, name: Str) -> Bool {
  var start = List.filled(max_shebang_bytes, u8(0))
  size = folder.open(name).read_at(0, edit start)
  line = start[..size].cut('\n').0
  line.starts_with("#!") and line.contains("python")
}

fn Outcome.find_scripts(edit self, folder: io.Folder) -> List<Text> {
  entries =
    folder.walk(enter: below => is_searched(below), on_failure: (below, e) => @skip(below, "{e}"))

  var names = List<Text>()
  for entry in entries {
    if entry.stat.kind == :link {
      @skip(entry.name, "links aren't followed")
    } else if entry.stat.kind == :folder and is_hidden(entry.name) {
      // One that can't be searched may have scripts too.
      is_listed = hides_scripts(folder, entry.name) catch _ { true }
      if is_listed { @skip(entry.name, "hidden folders aren't read") }
    } else if entry.stat.kind == :file and extension(entry.name) == "ipynb" {
      @skip(entry.name, "notebooks aren't read")
    } else if entry.stat.kind == :file and has_python_extension(entry.name) {
      names.push(entry.name)
    } else if entry.stat.kind == :file and extension(entry.name) == "" {
      is_script = has_python_shebang(folder, entry.name) catch e {
        @skip(entry.name, "{e}")
        continue
      }

      if is_script { names.push(entry.name) }
    }
  }

  names
}

// Lists the modules that have the library's name, and returns the names that they're imported by.
fn Outcome.list_namesakes(edit self, index: Index, files: [Text]) -> List<Text> {
  var names = List<Text>()
  for file in files {
    if own_modules.module_name(file) is some(name) and index.has_path(name) {
      message = "it has the library's name, so calls that may reach it are only listed"
      @for_a_person.push(Note { script: file, message })
      names.push_unique(name)
    }
  }

  names
}

fn Outcome.read_script(edit self, folder: io.Folder, name: Str) -> Script? {
  bytes = folder.read(name) catch e {
    @skip(name, "{e}")
    return none
  }

  found = Python.outline(bytes) catch e {
    @skip(name, "{e}")
    return none
  }

  @scripts_read += 1
  Script { name, bytes, outline: found }
}

fn Outcome.migrate_script(edit self, index: Index, script: Script, order: KeywordOrder) {
  // Each finding gets a note, and no earlier note is lost.
  claim every finding in migrate.migrate(index, script.outline, order).findings {
    any note in @for_a_person { note.script == script.name and note.line == finding.line }
  }

  claim (old @for_a_person).is_prefix_of(@for_a_person)

  // A script that has edits gets a patch, or else is listed as a whole.
  claim migrate.migrate(index, script.outline, order).edits.is_empty()
    or (any made in @patches { made.script == script.name })
    or any note in @for_a_person { note.script == script.name and note.line is none }

  // A patch is made from the migrated text, and only once Python has checked that and its edits.
  claim before patch.between(_, original, patched) {
    original == script.bytes
      and last migrate.migrate returned migration
      and last all_read_back(edits) returned true
      and edits == migration.edits
      and last Python.encode(text, _) returned encoded
      and text == migration.text
      and patched == encoded
  }

  migration = migrate.migrate(index, script.outline, order)
  for finding in migration.findings {
    message = "{finding.name}: {finding.reason.message()}"
    @for_a_person.push(Note { script: script.name, line: finding.line, message })
  }

  if migration.edits.is_empty() { return }
  if not all_read_back(migration.edits) {
    return @skip(script.name, "Python wouldn't read a rewritten call as it was planned")
  }

  edited = Python.encode(migration.text, script.outline.encoding) catch e {
    return @skip(script.name, "once rewritten in {script.outline.encoding}, {e}")
  }

  @patches.push(Patch {
    script: script.name,
    contents: patch.between(script.name, script.bytes, edited),
    calls_rewritten: migration.edits.size,
  })
}

fn all_read_back(edits: [Edit]) -> Bool {
  // **No edit skips its check.**
  claim if result {
    every made in edits { reads_back(made.sketch()) returned true }
  }

  var checked = Set<Sketch>()
  for made in edits {
    invariant every sketch in checked { reads_back(sketch) returned true }

    sketch = made.sketch()
    if not checked.has(sketch) and not reads_back(sketch) { return false }
    checked.add(sketch)
  }

  true
}

// The proofs don't cover punctuation, and a slip there may still parse, as `(x -1)` does.
fn reads_back(sketch: Sketch) -> Bool {
  words = Python.read_arguments(sketch.source) catch _ { return false }
  words == sketch.words
}

// Lists the scripts whose patches can't have their names, and drops those patches.
pub fn Outcome.save_patches(edit self, out: io.Folder) {
  // **Only saved patches are counted.**
  claim if succeeds {
    every made in @patches { save_patch(out, made) returned true }
  }

  // A patch is only dropped if its script is listed as a whole, and no earlier note is lost.
  claim if succeeds {
    every made in old @patches {
      @patches.has(made)
        or any note in @for_a_person { note.script == made.script and note.line is none }
    }
  }

  claim (old @for_a_person).is_prefix_of(@for_a_person)

  for made in replace(edit @patches, []) {
    if save_patch(out, made) {
      @patches.push(made)
    } else {
      @skip(made.script, "its patch can't be saved under that name")
    }
  }
}

// Returns false if the name is too long for the disk, or clashes with something else in the output.
fn save_patch(out: io.Folder, made: Patch) -> Bool {
  claim if succeeds and result { io.Folder.save_new(data: made.contents) returned _ }

  // The report is saved last, so the disk can't tell that its name is taken.
  if made.script.starts_with("{report_name}/") { return false }

  {
    if made.script.cut_last('/') is (parent, some(_)) { out.make_folders(parent) }
    out.save_new("{made.script}.patch", made.contents)
  } catch io.Error { reason: :invalid | :exists | :not_folder | :is_folder, .. } {
    return false
  }

  true
}

pub fn Outcome.report(self) -> Text {
  var report = ""
  for note in @for_a_person.sorted_by(note => note.script[..]) {
    place: Text = if note.line is some(line) { "{note.script}:{line}" } else { note.script }
    report.add(printf.replace_control_chars("{place}: {note.message}") + "\n")
  }

  calls = @patches.sum(made => made.calls_rewritten)
  report.add("Read {@scripts_read.with_noun("script", "scripts")}. ")
  report.add("Rewrote {calls.with_noun("call", "calls")} ")
  report.add("in {@patches.size.with_noun("patch", "patches")}. ")
  report + "Listed {@for_a_person.size.with_commas()} for a person.\n"
}
