// Decides whether a dotted name in a script is one of the library's changed functions.
import ./library { Function, Library }
import ./outline { Outline, Use }
import ./scopes { Alias, Binding, Import }

pub type Identity =
  | certainly(Function)
  | perhaps(List<Function>)
  | container(Text)  // a module or a class that has changed functions in it
  | unrelated

// These can't be handing on the facility's library, so np.save isn't mistaken for scope.save.
const well_known_packages: List<Text> = [
  "PIL", "cv2", "dask", "h5py", "imageio", "matplotlib", "numpy", "pandas", "pylab", "scipy",
  "skimage", "tifffile", "torch", "xarray", "yaml", "zarr",
]

pub type Index {
  functions: Map<Text, Function>,
  paths: Set<Text> = Set(),  // every function, and every module or class around one
  changed_containers: Set<Text> = Set(),
  suspects: Map<Text, List<Text>> = Map(),  // changed functions' names, by their last parts
  nicknames: Map<Text, Set<Text>> = Map(),  // the same names, by the aliases that scripts use
}

pub fn Index.of(listed: Library) -> Index {
  var index = Index { functions: listed.functions }
  for name, function in listed.functions {
    index.paths.add(name)
    index.paths.extend(containers(name))
    if function.is_changed() {
      index.changed_containers.extend(containers(name))
      index.suspects.get_or_insert(last_part(name), []).push(name)
    }
  }

  index
}

pub fn Index.has_path(self, path: Str) -> Bool { @paths.has(path) }

// If one script says `from scope import acquire as grab`, another can import grab from it.
pub fn Index.learn_nicknames(edit self, aliases: [Alias]) {
  var has_grown = true
  while has_grown {  // An alias may be of another alias.
    has_grown = false
    for alias in aliases {
      for name in @reachable_as(alias.from) {
        edit known = @nicknames.get_or_insert(alias.name, Set())
        if not known.has(name) { has_grown = true }
        known.add(name)
      }
    }
  }
}

// The names of the changed functions that an import may lead to. If the signatures don't list it,
// it may be in a module that imported it from the library.
fn Index.reachable_as(self, from: Import) -> List<Text> {
  if @functions.get(from.path) is some(function) {
    return if function.is_changed() { [function.name] } else { [] }
  }

  if is_independent(from) { return [] }
  name = last_part(from.path)
  (@suspects.get(name) else []) + (@nicknames.get(name)?.keys() else [])
}

fn Index.function(self, name: Str) -> Function {
  @functions.get(name) else panic("suspects and nicknames only name listed functions")
}

// For a.b.c, returns a and a.b.
fn containers(path: Str) -> List<Text> {
  var found = List<Text>()
  for at, byte in path.bytes {
    if byte == '.' { found.push(path[..at]) }
  }

  found
}

fn last_part(path: Str) -> Str { path.cut_last('.').1 else path }

// Returns the identity of each of a script's uses.
pub fn Index.identify(self, script: Outline) -> List<Identity> {
  // After `scope.acquire = wrapper`, a call of scope.acquire may not be the library's.
  var replaced = Set<Text>()
  for use in script.uses {
    if use.role == :assigned {
      replaced.extend(@readings(script, use).filter_map(reading => reading?.path))
    }
  }

  script.uses.map(use => @identity(use, @readings(script, use), replaced))
}

fn Index.identity(self, use: Use, readings: [Import?], replaced: Set<Text>) -> Identity {
  if readings is [some(only)] and @functions.get(only.path) is some(function) {
    if not function.is_changed() { return :unrelated }
    is_replaced = replaced.has(only.path) or containers(only.path).any(outer => replaced.has(outer))
    is_sure = not is_replaced and not function.may_be_bound()
    if use.role == :assigned or is_sure { return :certainly(function) }
  }

  candidates = readings.flat_map(reading => @candidates(use, reading))
  if not candidates.is_empty() { return :perhaps(candidates) }

  for reading in readings {
    if reading is some(found) and @changed_containers.has(found.path) {
      return :container(found.path)
    }
  }

  :unrelated
}

// The changed functions that one reading of a use might be.
fn Index.candidates(self, use: Use, reading: Import?) -> List<Function> {
  if reading is some(found) {
    if use.role == :assigned and not @functions.has(found.path) { return [] }
    return @reachable_as(found).map(name => @function(name))
  }

  // An unknown object may be one of the library's objects, or one of its modules.
  if use.role == :assigned { return [] }
  attribute = use.attributes.last() else return []
  namesakes = (@suspects.get(attribute) else return []).map(name => @function(name))
  namesakes.filter(function => function.is_method() or use.role != :reference)
}

fn is_independent(from: Import) -> Bool {
  from.is_standard_library or well_known_packages.has(from.path.cut('.').0)
}

// Returns each full path that a use may stand for, and none if it may start from a value that
// wasn't imported.
fn Index.readings(self, script: Outline, use: Use) -> List<Import?> {
  root = use.root else return [none]
  written = scopes.look_up(script.scopes, use.scope, root)
  bindings = written.map(binding => @resolve_star(binding, root))
  suffix = use.attributes.map(attribute => ".{attribute}").join("")

  var readings = List<Import?>()
  for at, binding in bindings {
    is_implicit = written[at].origin is :star(_) | :builtin
    if is_implicit and bindings.any(later => overwrites(later, binding, use)) { continue }

    match binding.origin {
      :imported(from) => readings.push_unique(Import { ..from, path: from.path + suffix })
      :local | :builtin => readings.push_unique(none)
      :star(from) => if not bindings.any(other => @rules_out_star(other, from, root)) {
        readings.push_unique(Import { ..from, path: "{from.path}.{root}{suffix}" })
      }
    }
  }

  // Until it's bound, a name may come from the program that runs the script.
  is_early = use.scope == 0 and bindings.all(binding => use.end < binding.end)
  if is_early or bindings.is_empty() { readings.push_unique(none) }
  readings
}

// A star import from the library is an ordinary import of each public name that the signatures
// list.
fn Index.resolve_star(self, binding: Binding, name: Str) -> Binding {
  if name.starts_with("_") { return binding }
  if binding.origin is :star(from) and @paths.has("{from.path}.{name}") {
    return Binding { ..binding, origin: :imported(Import { ..from, path: "{from.path}.{name}" }) }
  }

  binding
}

// Whether a binding is sure to run between an earlier one and a use.
fn overwrites(later: Binding, earlier: Binding, use: Use) -> Bool {
  later.is_top_level and later.origin is not :star(_) and earlier.end < later.end < use.end
}

// A name that came from the library isn't replaced by a part of the library that doesn't list it.
// Nor does a package like numpy have anything with the name of the library itself.
fn Index.rules_out_star(self, binding: Binding, star: Import, name: Str) -> Bool {
  :imported(from) = binding.origin else return false
  @paths.has(from.path) and (@paths.has(star.path) or (is_independent(star) and name == from.path))
}
