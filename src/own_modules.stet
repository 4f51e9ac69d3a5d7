// The researchers' own modules. Python looks for a module beside the script that's run before it
// looks among the installed ones, so a scope.py there hides the library.
import ./outline { Outline }
import ./scopes { Import }

pub type OwnModules { paths: Set<Text> }

pub fn OwnModules.of(files: [Text]) -> OwnModules {
  var paths = Set<Text>()
  for file in files { paths.add(module_path(file) else continue) }
  OwnModules { paths }
}

// For lab/helpers.py or lab/helpers/__init__.py, returns lab/helpers.
pub fn module_path(file: Str) -> Str? {
  file.strip_suffix("/__init__.py") else file.strip_suffix(".py")
}

// Returns none for a file that can't be imported.
pub fn module_name(file: Str) -> Str? {
  path = try module_path(file)
  name = path.cut_last('/').1 else path
  if name.has('.') { none } else { name }
}

// Has each import that may find one of these modules read like `from . import scope`.
// `on_path` names those that the script may find wherever they are.
pub fn OwnModules.make_imports_relative(self, script: Str, on_path: [Text], edit found: Outline) {
  for edit scope in found.scopes {
    for _, edit bindings in scope.bindings {
      for edit binding in bindings {
        binding.origin = match binding.origin {
          :imported(from) => :imported(@resolve(script, on_path, from))
          :star(from) => :star(@resolve(script, on_path, from))
          :builtin | :local => continue
        }
      }
    }
  }
}

// The folders above the script count too, since a script there may be the one that's run.
fn OwnModules.resolve(self, script: Str, on_path: [Text], from: Import) -> Import {
  name = from.path.cut('.').0
  var folder = ""
  for part in script.split('/') {
    if on_path.has(name) or @paths.has(folder + name) {
      return Import { path: ".{from.path}", is_standard_library: false }
    }

    folder += "{part}/"
  }

  from
}

expect module_name(each("v1.2/scope.py", "scope/__init__.py")) == "scope"
expect module_name(each("scope.move.py", "scope.pyw", "scope")) is none
