// Decides whether a dotted name in a script is one of the library's changed functions.
import ./classes { Class }
import ./imports { Exports, Imports }
import ./library { Function, Library, last_part }
import ./members { Members }
import ./objects
import ./outline { Lookup, Outline, Use }
import ./scopes { Alias, Binding, Import }

pub type Identity =
  | certainly(Function)
  | on_object(Function)  // surely this method, and Python passes its object as `self`
  | perhaps(List<Function>)
  | container(Text)  // a module or a class that has changed functions in it
  | unrelated

// These can't be handing on the facility's library, so np.save isn't mistaken for scope.save.
const well_known_packages: List<Text> = [
  "PIL", "cv2", "dask", "h5py", "imageio", "matplotlib", "numpy", "pandas", "pylab", "scipy",
  "skimage", "tifffile", "torch", "xarray", "yaml", "zarr",
]

pub type Index {
  library: Library,
  follows_methods: Bool = true,
  paths: Set<Text> = Set(),  // every function, and every module or class around one

  // The modules and classes around a changed function, and the name that each is reported under.
  changed_containers: Map<Text, Text> = Map(),

  // The paths of the changed functions and containers, by their last parts and by scripts' aliases.
  suspects: Map<Text, Set<Text>> = Map(),
  class_attributes: Set<Text> = Set(),  // the names that scripts' classes import suspects under
  exports: Exports = Exports(),
}

pub fn Index.of(listed: Library) -> Index {
  var index = Index { library: listed }
  for name, function in listed.functions {
    index.paths.add(name)
    index.paths.extend(containers(name))
    if function.is_changed() {
      for outer in containers(name) { index.add_container(outer, outer) }
      index.add_suspect(name)
    }
  }

  for path, _ in listed.members.classes_by_path {
    member = listed.members.first_change_at(path) else continue
    for outer in containers(path) {
      // A class is reported under the name that the signatures list the member under.
      is_class = listed.has_function(outer)
      owner = member.name.strip_suffix(path[outer.size..]) else outer
      index.add_container(outer, if is_class { owner } else { outer })
    }
  }

  index
}

fn Index.add_container(edit self, path: Str, reported_as: Str) {
  if not @changed_containers.has(path) { @changed_containers[path] = reported_as }
  @add_suspect(path)
}

fn Index.add_suspect(edit self, path: Str) {
  @suspects.get_or_insert(last_part(path), Set()).add(path)
}

// With this one, no call on an object is sure of its method, so none is rewritten.
pub fn Index.doubting_methods(self) -> Index { Index { ..self, follows_methods: false } }

pub fn Index.has_path(self, path: Str) -> Bool { @paths.has(path) }

pub fn Index.learn_exports(edit self, file: Str, script: Outline) {
  @exports.add(file, script.scopes[0])
}

// If one script says `from scope import acquire as grab`, another can import grab from it.
pub fn Index.learn_nicknames(edit self, aliases: [Alias]) {
  var has_grown = true
  while has_grown {  // An alias may be of another alias.
    has_grown = false
    for alias in aliases {
      for path in @reachable_as(alias.from) {
        if alias.is_in_class { @class_attributes.add(alias.name) }
        edit known = @suspects.get_or_insert(alias.name, Set())
        if not known.has(path) { has_grown = true }
        known.add(path)
      }
    }
  }
}

// The suspects that an import may lead to. If the signatures don't list it, it may be in a module
// that imported it from the library.
fn Index.reachable_as(self, from: Import) -> List<Text> {
  namesakes = @suspects_named(last_part(from.path))
  if @library.functions.has(from.path) or is_independent(from) {
    return namesakes.filter(path => path == from.path)
  }

  namesakes
}

fn Index.suspects_named(self, name: Str) -> List<Text> { @suspects.get(name)?.keys() else [] }

// The suspects that are changed functions, and not only containers.
fn Index.functions_among(self, suspects: [Text]) -> List<Function> {
  suspects.filter(path => @library.lists_change(path)).map(path => @library.functions[path])
}

// For a.b.c, returns a and a.b.
fn containers(path: Str) -> List<Text> {
  var found = List<Text>()
  for at, byte in path.bytes {
    if byte == '.' { found.push(path[..at]) }
  }

  found
}

// Returns the identity of each of a script's uses.
pub fn Index.identify(self, script: Outline) -> List<Identity> {
  // After `scope.acquire = wrapper`, a call of scope.acquire may not be the library's.
  var replaced = Set<Text>()
  for use in script.uses {
    if use.role == :assigned {
      replaced.extend(@readings(script, use).filter_map(reading => reading?.path))
    }
  }

  made = script.uses.map(use => @class_made(script, use, replaced))
  no_members = Members {}
  known = if @follows_methods { @library.members } else { no_members }
  followed = objects.follow(script, made, known, name => @is_implicit(script, name))
  var identities = List<Identity>.filled_by(script.uses.size, at => {
    use = script.uses[at]
    if use.role is :fetch(modules) { return @fetched(script, use, modules) }
    match followed[at] {
      :sure_method(_, method) if not method.is_changed() => :unrelated
      :sure_method(class, method) if class.is_switched => :perhaps([method])
      :sure_method(_, method) => :on_object(method)
      :sure_object => :unrelated
      :other_member(class) => @identity(use, @readings(script, use), replaced, class)
      :not_followed => @identity(use, @readings(script, use), replaced, none)
    }
  })

  for lookup in script.lookups {
    identities[lookup.attribute] = @looked_up(script, lookup, identities)
  }

  identities
}

// A lookup's attribute only counts if it's a method, and getattr takes it.
fn Index.looked_up(self, script: Outline, lookup: Lookup, identities: [Identity]) -> Identity {
  // In getattr(scope.Camera, "snap"), the class is already listed as a value.
  is_owner_listed = lookup.owner is some(owner)
    and script.uses[owner].role == :reference
    and identities[owner] is not :unrelated
  if is_owner_listed or not @may_be_getattr(script, script.uses[lookup.call]) { return :unrelated }

  match identities[lookup.attribute] {
    :on_object(method) => :on_object(method)
    :perhaps(functions) => :perhaps(functions.filter(function => function.is_method()))
    :certainly(_) | :container(_) | :unrelated => :unrelated
  }
}

fn Index.may_be_getattr(self, script: Outline, use: Use) -> Bool {
  bindings = scopes.look_up(script.scopes, use.scope, use.root else return false)
  is_builtin = use.root == "getattr"
    and bindings.first_where(binding => binding.origin == :builtin) is some(builtin)
    and not bindings.any(later => overwrites(later, builtin, use))
  is_builtin or @readings(script, use).any(reading => reading?.path == "builtins.getattr")
}

// The class of a use's result, if it's a sure call by a function's name.
fn Index.class_made(self, script: Outline, use: Use, replaced: Set<Text>) -> Class? {
  if not use.is_call() { return none }
  [some(only)] = @readings(script, use) else return none
  function = try @library.functions.get(only.path)
  if is_sure(function, only.path, replaced) { function.gives } else { none }
}

// Whether the builtins or a star import may give a script's module this name. The library's own
// modules only give the names that the signatures list.
fn Index.is_implicit(self, script: Outline, name: Str) -> Bool {
  scopes.look_up(script.scopes, 0, name).any(binding => match binding.origin {
    :builtin => true
    :star(from) => not @paths.has(from.path) or @paths.has("{from.path}.{name}")
    :imported(_) | :local => false
  })
}

// Whether a call by this full name of a function surely follows its signature.
fn is_sure(function: Function, name: Str, replaced: Set<Text>) -> Bool {
  is_replaced = replaced.has(name) or containers(name).any(outer => replaced.has(outer))
  not is_replaced and not function.may_be_bound()
}

// The identity of the module that a use fetches by name, if it's one of Python's ways to do that.
fn Index.fetched(self, script: Outline, use: Use, modules: Map<Text, Text>) -> Identity {
  for way, name in modules {
    module = @changed_containers.get(name) else continue

    var paths = @readings(script, use).filter_map(reading => reading?.path)
    if use.root == "__import__" { paths.push("__import__") }

    // Any module may hand one on, as in os.sys.modules.
    reached = paths.flat_map(path => @exports.follow(path))
    if reached.any(path => path == way or path.ends_with(".{way}")) { return :container(module) }
  }

  :unrelated
}

pub fn Index.uses_sys_path(self, script: Outline) -> Bool {
  var paths = Set<Text>()
  for use in script.uses {
    paths.extend(@readings(script, use).filter_map(reading => reading?.path))
  }

  // An outline shows `path += ["mine"]` only as a binding.
  for scope in script.scopes {
    var imported = Imports()
    imported.add(scope)
    for name, bindings in scope.bindings {
      if bindings.any(binding => binding.origin == :local) { paths.extend(imported.expand(name)) }
    }
  }

  // Any module may hand it on, as in os.sys.path.append.
  paths.any(path => @exports.follow(path).any(reached => ".{reached}.".contains(".sys.path.")))
}

// Returns the changed functions that each of a script's strings may call, in order of mention.
pub fn Index.called_from_strings(self, script: Outline) -> List<List<Text>> {
  // Nothing says where a string is run, so the imports of every scope count.
  var imported = Imports()
  for scope in script.scopes { imported.add(scope) }

  script.strings.map(string => {
    var functions = List<Text>()
    for name in string.called {
      for path in [name] + imported.expand(name).flat_map(path => @exports.follow(path)) {
        function = @library.changed_at(path).first() else continue
        functions.push_unique(function.name)
      }
    }

    functions
  })
}

// `class` is that of the object that the use is an attribute of, if that's sure.
fn Index.identity(
  self,
  use: Use,
  readings: [Import?],
  replaced: Set<Text>,
  class: Class?,
) -> Identity {
  if readings is [some(only)] and @named_by(use, only.path) is some(function) {
    if use.role == :assigned or is_sure(function, only.path, replaced) {
      return :certainly(function)
    }
  }

  candidates = readings.flat_map(reading => @candidates(use, reading))
  changed = @functions_among(candidates)
    + readings.flat_map(reading => @library.changed_at(reading?.path else return []))
  displaced = readings.flat_map(reading => @displaced_methods(use, reading, class))

  // The report names the first that a call may be affected by.
  functions = if class is none { changed + displaced } else { displaced + changed }
  if not functions.is_empty() { return :perhaps(functions) }

  for reading in readings {
    if reading is some(found) and candidates.has(found.path) {
      return :container(@changed_containers[found.path])
    }
  }

  // A script's own variable isn't taken for a module that a star import might have handed on.
  if use.attributes.is_empty() and readings.has(none) { return :unrelated }
  :container(@changed_containers[candidates.first() else return :unrelated])
}

// A call is only rewritten under a name that the signatures list.
fn Index.named_by(self, use: Use, path: Str) -> Function? {
  if use.is_call() and not @library.lists_change(path) { return none }
  @library.changed_at(path).first()
}

// The suspects that one reading of a use might be.
fn Index.candidates(self, use: Use, reading: Import?) -> List<Text> {
  if reading is some(found) {
    if use.role == :assigned and not @library.functions.has(found.path) { return [] }
    return @reachable_as(found)
  }

  // An unknown object may be one of the library's objects, or one of its modules.
  if use.role == :assigned { return [] }
  namesakes = @suspects_named(use.attributes.last() else return [])
  if use.role != :reference or use.attributes.any(name => @class_attributes.has(name)) {
    return namesakes
  }

  // An attribute that isn't called, as in options.save, is most likely data.
  @functions_among(namesakes).filter(function => function.is_method()).map(method => method.name)
}

// The methods that one reading of a use might be, if it's on an object whose class changes.
fn Index.displaced_methods(self, use: Use, reading: Import?, class: Class?) -> List<Function> {
  is_known = reading is some(found) and (@library.has_function(found.path) or is_independent(found))
  if is_known or use.role == :assigned { return [] }

  name = last_part(reading?.path else use.attributes.last() else return [])
  @library.members.displaced(class, name)
}

fn is_independent(from: Import) -> Bool {
  from.is_standard_library or well_known_packages.has(from.path.cut('.').0)
}

// Returns each full path that a use may stand for, and none if it may start from a value that
// wasn't imported.
fn Index.readings(self, script: Outline, use: Use) -> List<Import?> {
  root = use.root else return [none]
  written =
    scopes.look_up(script.scopes, use.scope, root).filter(binding => @may_bind(binding, root))
  bindings = written.map(binding => @resolve_star(binding, root))
  suffix = use.attributes.map(attribute => ".{attribute}").join("")

  var readings = List<Import?>()
  for at, binding in bindings {
    is_implicit = written[at].origin is :star(_) | :builtin
    if is_implicit and bindings.any(later => overwrites(later, binding, use)) { continue }

    match binding.origin {
      :imported(from) => readings.push_unique(Import { ..from, path: from.path + suffix })
      :local | :builtin => readings.push_unique(none)
      :star(from) => if not bindings.any(other => @rules_out_star(other, from)) {
        readings.push_unique(Import { ..from, path: "{from.path}.{root}{suffix}" })
      }
    }
  }

  // Until it's bound, a name may come from the program that runs the script. Nothing says that a
  // star import from outside the library binds it.
  known =
    bindings.filter(binding => not (binding.origin is :star(from) and not @paths.has(from.path)))
  is_early = use.scope == 0 and known.all(binding => use.end < binding.end)
  if is_early or known.is_empty() {
    readings.push_unique(Import { path: ".{root}{suffix}", is_standard_library: false })
  }

  readings
}

// A package like numpy has nothing with the name of the library itself.
fn Index.may_bind(self, binding: Binding, name: Str) -> Bool {
  not (binding.origin is :star(from) and is_independent(from) and @paths.has(name))
}

// A star import from the library is an ordinary import of each public name that the signatures
// list.
fn Index.resolve_star(self, binding: Binding, name: Str) -> Binding {
  if name.starts_with("_") { return binding }
  if binding.origin is :star(from) and @paths.has("{from.path}.{name}") {
    return Binding { ..binding, origin: :imported(Import { ..from, path: "{from.path}.{name}" }) }
  }

  binding
}

// Whether a binding is sure to run between an earlier one and a use.
fn overwrites(later: Binding, earlier: Binding, use: Use) -> Bool {
  later.is_top_level and later.origin is not :star(_) and earlier.end < later.end < use.end
}

// A name that came from the library isn't replaced by a part of the library that doesn't list it.
fn Index.rules_out_star(self, binding: Binding, star: Import) -> Bool {
  binding.origin is :imported(from) and @paths.has(from.path) and @paths.has(star.path)
}
