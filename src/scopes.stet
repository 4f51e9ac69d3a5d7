// Python's rules for looking up a name. They ignore which branch runs, so a name may hold whatever
// any of its bindings gave it.
import ./outline { Span }

// Where Python finds a module.
pub type Home =
  | standard_library
  | installed
  | among_scripts  // as for a relative import, or one that may find a researcher's own module

// A relative import's path has no leading dots, so it's empty for `from . import *`.
pub data Import { path: Text, home: Home }

pub fn Import.member(self, name: Str) -> Import {
  Import { path: if @path.is_empty() { name } else { "{@path}.{name}" }, home: @home }
}

// A researcher's module may hold anything, so its path says nothing of what's installed.
pub fn Import.full_name(self) -> Str? {
  if @home == :among_scripts { none } else { @path }
}

const well_known_packages: List<Text> = [
  "PIL", "cv2", "dask", "h5py", "imageio", "matplotlib", "numpy", "pandas", "pylab", "scipy",
  "skimage", "tifffile", "torch", "xarray", "yaml", "zarr",
]

// Whether it can't be handing on the facility's library, so np.save isn't mistaken for scope.save.
pub fn Import.is_independent(self) -> Bool {
  match @home {
    :standard_library => true
    :installed => well_known_packages.has(@path.cut('.').0)
    :among_scripts => false
  }
}

pub type Origin =
  | imported(Import)
  | star(Import)  // `from path import *`, which may bind any name
  | builtin       // what a name such as `open` means until the module binds it
  | local         // a parameter, an assignment, a definition or anything else

// `end` is where the name has been bound. A top-level statement is in no `if`, `try` or loop.
pub data Binding { origin: Origin, end: Size, is_top_level: Bool }

// A name that's only bound by `=`, `:=` or `with ... as`, and only to None or to the value of one
// of the outline's uses.
pub data Variable {
  values: List<Size>,   // those uses
  first_end: Size?,     // none if it's only annotated
  settled: List<Span>,  // where it has surely been assigned since any star import, in order
}

pub fn Variable.is_settled_at(self, at: Size) -> Bool {
  @settled.get(@settled.partition_point(span => span.end < at)) is some(next) and next.start < at
}

// A method's `self`, if that's never bound again, and its class has no base or decorator.
pub data Instance { parameter: Text, method_name: Text, class_name: Text }

// Inside a class Rig, Python spells __cam as _Rig__cam.
pub fn is_private(name: Str) -> Bool {
  name.starts_with("_") and name.contains("__") and not name.ends_with("__")
}

// An outline's first scope is the module's. A binding of a `global` or `nonlocal` name is listed in
// the scope that owns the name.
pub data Scope {
  parent: Size?,
  is_class: Bool,
  globals: List<Text>,
  bindings: Map<Text, List<Binding>>,  // Star imports are under "*".
  variables: Map<Text, Variable>,
  instance: Instance?,
}

pub data Alias { name: Text, from: Import, is_in_class: Bool }

// The imports that other code can reach as attributes, which a function's aren't.
pub fn Scope.aliases(self) -> List<Alias> {
  if @parent is not none and not @is_class { return [] }

  var aliases = List<Alias>()
  for name, bindings in @bindings {
    for binding in bindings {
      if binding.origin is :imported(from) {
        aliases.push(Alias { name, from, is_in_class: @is_class })
      }
    }
  }

  aliases
}

fn Scope.bindings_of(self, name: Str) -> List<Binding> { @bindings.get(name) else [] }

// Whether the scope's own code gives a name a value.
pub fn Scope.binds(self, name: Str) -> Bool {
  if @variables.get(name) is some(variable) { return variable.first_end is not none }
  @bindings.get(name) is some(bindings) and bindings.any(binding => binding.origin != :builtin)
}

// Returns every binding that code in the scope `start` might see under this name.
pub fn look_up(scopes: [Scope], start: Size, name: Str) -> List<Binding> {
  searched = owners(scopes, start, name)
  named = searched.flat_map(at => scopes[at].bindings_of(name))
  if searched.has(0) { named + scopes[0].bindings_of("*") } else { named }
}

// Returns the scopes that those bindings are in, innermost first.
pub fn owners(scopes: [Scope], start: Size, name: Str) -> List<Size> {
  var at = start
  while scopes[at].parent is some(parent) {
    scope = scopes[at]

    // A method can't see its class's names.
    if at == start or not scope.is_class {
      if scope.globals.has(name) { break }

      // Until a class's body has bound a name, it sees the module's.
      if scope.bindings.has(name) {
        return if scope.is_class { [at, 0] } else { [at] }
      }
    }

    at = parent
  }

  [0]
}
