// Finds the scripts in a folder, and lists what may be one but isn't read.
import io
import ./file_names { base_name, extension }
import ./outcome { Note }

pub data Search { scripts: List<Text> = [], skipped: List<Note> = [] }

pub fn Search.of(folder: io.Folder) -> Search {
  var search = Search {}
  entries = folder.walk(
    enter: below => is_searched(below),
    on_failure: (below, e) => search.skip(below, "{e}"),
  )

  for entry in entries {
    if entry.stat.kind == :link {
      search.skip(entry.name, "links aren't followed")
    } else if entry.stat.kind == :folder and is_hidden(entry.name) {
      // One that can't be searched may have scripts too.
      is_listed = hides_scripts(folder, entry.name) catch _ { true }
      if is_listed { search.skip(entry.name, "hidden folders aren't read") }
    } else if entry.stat.kind == :file and extension(entry.name) == "ipynb" {
      search.skip(entry.name, "notebooks aren't read")
    } else if entry.stat.kind == :file and has_python_extension(entry.name) {
      search.scripts.push(entry.name)
    } else if entry.stat.kind == :file and extension(entry.name) == "" {
      is_script = has_python_shebang(folder, entry.name) catch e {
        search.skip(entry.name, "{e}")
        continue
      }

      if is_script { search.scripts.push(entry.name) }
    }
  }

  search
}

fn Search.skip(edit self, name: Str, why: Str) { @skipped.push(Note.not_migrated(name, why)) }

fn is_searched(path: Str) -> Bool { not is_hidden(path) and base_name(path) != "site-packages" }

fn is_hidden(path: Str) -> Bool { base_name(path).starts_with(".") }

fn has_python_extension(path: Str) -> Bool { extension(path) is "py" | "pyw" }

// Whether a hidden folder has scripts, and isn't git's, Jupyter's or a virtual environment.
fn hides_scripts(folder: io.Folder, hidden: Str) -> Bool {
  if base_name(hidden) is ".git" | ".ipynb_checkpoints" { return false }
  if folder.list_names(hidden).has("pyvenv.cfg") { return false }

  // Unlike a walk, this stops at the first script, since the folder may hold years of backups.
  var pending: List<Text> = [hidden]
  while pending.pop() is some(below) {
    for entry in folder.list(below) {
      if entry.stat.kind == :folder {
        pending.push("{below}/{entry.name}")
      } else if has_python_extension(entry.name) {
        return true
      }
    }
  }

  false
}

// Linux looks no further than this for a script's interpreter, and the file may be a huge image.
const max_shebang_bytes = 256

fn has_python_shebang(folder: io.Folder, name: Str) -> Bool {
  var start = List.filled(max_shebang_bytes, u8(0))
  size = folder.open(name).read_at(0, edit start)
  line = start[..size].cut('\n').0
  line.starts_with("#!") and line.contains("python")
}
