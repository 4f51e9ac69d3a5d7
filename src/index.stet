// What's known before any one script is judged: the library, what holds its changed functions, and
// the names that the scripts hand those on under.
import ./imports { Exports }
import ./library { Function, Library, last_part }
import ./outline { Outline }
import ./readings { Reading }
import ./scopes { Alias, Import }

pub type Index {
  pub readonly library: Library,
  pub readonly follows_methods: Bool = true,
  paths: Set<Text> = Set(),  // every function, and every module or class around one

  // The modules and classes around a changed function, and the name that each is reported under.
  changed_containers: Map<Text, Text> = Map(),

  // The paths of the changed functions and containers, by their last parts and by scripts' aliases.
  suspects: Map<Text, Set<Text>> = Map(),
  class_attributes: Set<Text> = Set(),  // the names that scripts' classes import suspects under
  pub readonly exports: Exports = Exports(),
}

pub fn Index.of(listed: Library) -> Index {
  var index = Index { library: listed }
  for name, function in listed.functions {
    index.paths.add(name)
    index.paths.extend(containers(name))
    if function.is_changed() {
      for outer in containers(name) { index.add_container(outer, outer) }
      index.add_suspect(name)
    }
  }

  for path, _ in listed.members.classes_by_path {
    member = listed.members.first_change_at(path) else continue
    for outer in containers(path) {
      // A class is reported under the name that the signatures list the member under.
      is_class = listed.has_function(outer)
      owner = member.name.strip_suffix(path[outer.size..]) else outer
      index.add_container(outer, if is_class { owner } else { outer })
    }
  }

  index
}

fn Index.add_container(edit self, path: Str, reported_as: Str) {
  if not @changed_containers.has(path) { @changed_containers[path] = reported_as }
  @add_suspect(path)
}

fn Index.add_suspect(edit self, path: Str) {
  @suspects.get_or_insert(last_part(path), Set()).add(path)
}

pub fn Index.learn_exports(edit self, file: Str, script: Outline) {
  @exports.add(file, script.scopes[0])
}

// If one script says `from scope import acquire as grab`, another can import grab from it.
pub fn Index.learn_nicknames(edit self, aliases: [Alias]) {
  var has_grown = true
  while has_grown {  // An alias may be of another alias.
    has_grown = false
    for alias in aliases {
      for path in @reachable_as(:imported(alias.from)) {
        if alias.is_in_class { @class_attributes.add(alias.name) }
        edit known = @suspects.get_or_insert(alias.name, Set())
        if not known.has(path) { has_grown = true }
        known.add(path)
      }
    }
  }
}

// With this one, no call on an object is sure of its method, so none is rewritten.
pub fn Index.doubting_methods(self) -> Index { Index { ..self, follows_methods: false } }

pub fn Index.has_path(self, path: Str) -> Bool { @paths.has(path) }

pub fn Index.is_in_library(self, from: Import) -> Bool {
  @paths.has(from.full_name() else return false)
}

pub fn Index.lists(self, reading: Reading) -> Bool {
  reading.full_name() is some(path) and @library.functions.has(path)
}

// The name that a module or a class is reported under, if it has changed functions in it.
pub fn Index.changed_container(self, path: Str) -> Text? { @changed_containers.get(path) }

pub fn Index.is_class_attribute(self, name: Str) -> Bool { @class_attributes.has(name) }

// The suspects that a name may lead to. If the signatures don't list it, it may come from a module
// or a host that imported it from the library.
pub fn Index.reachable_as(self, reading: Reading) -> List<Text> {
  namesakes = @suspects_named(last_part(reading.spelling() else return []))
  if @lists(reading) or reading.is_independent() {
    return namesakes.filter(path => reading.full_name() == path)
  }

  namesakes
}

pub fn Index.suspects_named(self, name: Str) -> List<Text> { @suspects.get(name)?.keys() else [] }

// The suspects that are changed functions, and not only containers.
pub fn Index.functions_among(self, suspects: [Text]) -> List<Function> {
  suspects.filter(path => @library.lists_change(path)).map(path => @library.functions[path])
}

// For a.b.c, returns a and a.b.
pub fn containers(path: Str) -> List<Text> {
  var found = List<Text>()
  for at, byte in path.bytes {
    if byte == '.' { found.push(path[..at]) }
  }

  found
}
