// The researchers' own modules. Python looks for a module beside the script that's run before it
// looks among the installed ones, so a scope.py there hides the library.
import ./file_names { module_path }
import ./imports { Imports }
import ./index { Index }
import ./outline { Outline }
import ./readings
import ./scopes { Import }

pub type OwnModules { paths: Set<Text> }

pub fn OwnModules.of(files: [Text]) -> OwnModules {
  var paths = Set<Text>()
  for file in files { paths.add(module_path(file) else continue) }
  OwnModules { paths }
}

// Marks each import of a script that may find one of these modules.
// `on_path` names those that the script may find wherever they are.
pub fn OwnModules.mark_imports(self, script: Str, on_path: [Text], edit found: Outline) {
  for edit scope in found.scopes {
    for _, edit bindings in scope.bindings {
      for edit binding in bindings {
        binding.origin = match binding.origin {
          :imported(from) => :imported(@resolve(script, on_path, from))
          :star(from) => :star(@resolve(script, on_path, from))
          :builtin | :local => continue
        }
      }
    }
  }
}

// The folders above the script count too, since a script there may be the one that's run.
fn OwnModules.resolve(self, script: Str, on_path: [Text], from: Import) -> Import {
  name = from.path.cut('.').0
  var folder = ""
  for part in script.split('/') {
    if on_path.has(name) or @paths.has(folder + name) {
      return Import { ..from, home: :among_scripts }
    }

    folder += "{part}/"
  }

  from
}

// Any call that may fetch it by name counts too, as `get(sys, "path")` does.
pub fn uses_sys_path(index: Index, script: Outline) -> Bool {
  var paths = Set<Text>()
  for use in script.uses {
    for reading in readings.of(index, script, use.fetched_attribute() else use) {
      paths.add(reading.spelling() else continue)
    }
  }

  // An outline shows `path += ["mine"]` only as a binding.
  for scope in script.scopes {
    var imported = Imports()
    imported.add(scope)
    for name, bindings in scope.bindings {
      if bindings.any(binding => binding.origin == :local) { paths.extend(imported.expand(name)) }
    }
  }

  // Any module may hand it on, as in os.sys.path.append.
  paths.any(path => index.exports.follow(path).any(reached => ".{reached}.".contains(".sys.path.")))
}
