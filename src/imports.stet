// Follows a dotted name through import statements, and so through the researchers' own modules.
import ./file_names
import ./scopes { Scope }

// The paths that each name is imported from. Star imports are under "*".
pub type Imports { paths: Map<Text, Set<Text>> }

pub fn Imports.new() -> Imports { Imports { paths: Map() } }

pub fn Imports.add(edit self, scope: Scope) {
  for name, bindings in scope.bindings {
    for binding in bindings {
      if binding.origin is :imported(from) | :star(from) {
        @paths.get_or_insert(name, Set()).add(from.path)
      }
    }
  }
}

// After `import scope as s`, expands s.move to scope.move.
pub fn Imports.expand(self, name: Str) -> List<Text> {
  root = name.cut('.').0
  stars = if root.starts_with("_") { List<Text>() } else { @paths_of("*") }
  @paths_of(root).map(path => path + name[root.size..]) + stars.map(path => "{path}.{name}")
}

fn Imports.paths_of(self, name: Str) -> List<Text> { @paths.get(name)?.keys() else [] }

// What the researchers' modules import, which other scripts can import from them in turn.
pub type Exports { by_module: Map<Text, Imports> }

pub fn Exports.new() -> Exports { Exports { by_module: Map() } }

// Any folder may be on Python's path, so lab/helpers.py is both lab.helpers and helpers.
pub fn Exports.add(edit self, file: Str, top_level: Scope) {
  parts = (file_names.module_path(file) else return).split('/').list()
  for start in 0..parts.size {
    @by_module.get_or_insert(parts[start..].join("."), Imports()).add(top_level)
  }
}

// Returns a path and all that it leads to, without the empty parts that `from . import *` leaves.
pub fn Exports.follow(self, path: Str) -> List<Text> {
  var found = List<Text>(), pending: List<Text> = [path], followed = Set<Text>()
  while pending.pop() is some(next) {
    parts = next.split('.').filter(part => not part.is_empty())
    found.push(parts.join("."))
    for end in 1..parts.size {
      imports = @by_module.get(parts[..end].join(".")) else continue

      // Modules may import each other in a circle.
      if followed.add(parts[..end + 1].join(".")) {
        pending.append(imports.expand(parts[end..].join(".")))
      }
    }
  }

  found
}
