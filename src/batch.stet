// Migrates a folder of scripts. One that can't be handled is listed, and doesn't stop the others.
import io
import ./attempt { Script }
import ./file_names
import ./index { Index }
import ./keywords { KeywordOrder }
import ./outcome { Note, Outcome }
import ./outline { Python }
import ./own_modules { OwnModules }
import ./search { Search }

pub fn migrate_folder(take index: Index, path: Path, order: KeywordOrder) -> Outcome {
  folder = io.Folder.open_to_read(path)
  Search { scripts: names, skipped } = Search.of(folder)
  var outcome = Outcome { for_a_person: skipped }
  namesakes = list_namesakes(edit outcome, index, names)

  own = OwnModules.of(names)
  var scripts = names.filter_map(name => read_script(edit outcome, folder, name))
  for script in scripts { index.learn_exports(script.name, script.outline) }
  for edit script in scripts {
    reaches_namesakes =
      not namesakes.is_empty() and own_modules.uses_sys_path(index, script.outline)
    on_path: List<Text> = if reaches_namesakes { namesakes } else { [] }
    own.mark_imports(script.name, on_path, edit script.outline)
  }

  index.learn_nicknames(scripts.flat_map(script => script.outline.aliases()))
  for script in scripts { attempt.migrate_script(edit outcome, index, script, order) }
  outcome
}

// Lists the modules that have the library's name, and returns the names that they're imported by.
fn list_namesakes(edit outcome: Outcome, index: Index, files: [Text]) -> List<Text> {
  var names = List<Text>()
  for file in files {
    if file_names.module_name(file) is some(name) and index.has_path(name) {
      message = "it has the library's name, so calls that may reach it are only listed"
      outcome.for_a_person.push(Note { script: file, message })
      names.push_unique(name)
    }
  }

  names
}

fn read_script(edit outcome: Outcome, folder: io.Folder, name: Str) -> Script? {
  bytes = folder.read(name) catch e {
    outcome.for_a_person.push(Note.not_migrated(name, "{e}"))
    return none
  }

  found = Python.outline(bytes) catch e {
    outcome.for_a_person.push(Note.not_migrated(name, "{e}"))
    return none
  }

  outcome.scripts_read += 1
  Script { name, bytes, outline: found }
}
