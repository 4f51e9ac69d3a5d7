// Works out what a dotted name may stand for, from the bindings that its first part may see.
import ./index { Index }
import ./outline { Outline, Use }
import ./scopes { Binding, Import }

// These can't be handing on the facility's library, so np.save isn't mistaken for scope.save.
const well_known_packages: List<Text> = [
  "PIL", "cv2", "dask", "h5py", "imageio", "matplotlib", "numpy", "pandas", "pylab", "scipy",
  "skimage", "tifffile", "torch", "xarray", "yaml", "zarr",
]

pub fn is_independent(from: Import) -> Bool {
  from.is_standard_library or well_known_packages.has(from.path.cut('.').0)
}

// Returns each full path that a use may stand for, and none if it may start from a value that
// wasn't imported.
pub fn of(index: Index, script: Outline, use: Use) -> List<Import?> {
  root = use.root else return [none]
  written =
    scopes.look_up(script.scopes, use.scope, root).filter(binding => may_bind(index, binding, root))
  bindings = written.map(binding => resolve_star(index, binding, root))
  suffix = use.attributes.map(attribute => ".{attribute}").join("")

  var readings = List<Import?>()
  for at, binding in bindings {
    is_implicit = written[at].origin is :star(_) | :builtin
    if is_implicit and bindings.any(later => overwrites(later, binding, use)) { continue }

    match binding.origin {
      :imported(from) => readings.push_unique(Import { ..from, path: from.path + suffix })
      :local | :builtin => readings.push_unique(none)
      :star(from) => if not bindings.any(other => rules_out_star(index, other, from)) {
        readings.push_unique(Import { ..from, path: "{from.path}.{root}{suffix}" })
      }
    }
  }

  // Until it's bound, a name may come from the program that runs the script. Nothing says that a
  // star import from outside the library binds it.
  known = bindings.filter(
    binding => not (binding.origin is :star(from) and not index.has_path(from.path))
  )
  is_early = use.scope == 0 and known.all(binding => use.end < binding.end)
  if is_early or known.is_empty() {
    readings.push_unique(Import { path: ".{root}{suffix}", is_standard_library: false })
  }

  readings
}

// A package like numpy has nothing with the name of the library itself.
fn may_bind(index: Index, binding: Binding, name: Str) -> Bool {
  not (binding.origin is :star(from) and is_independent(from) and index.has_path(name))
}

// A star import from the library is an ordinary import of each public name that the signatures
// list.
fn resolve_star(index: Index, binding: Binding, name: Str) -> Binding {
  if name.starts_with("_") { return binding }
  if binding.origin is :star(from) and index.has_path("{from.path}.{name}") {
    return Binding { ..binding, origin: :imported(Import { ..from, path: "{from.path}.{name}" }) }
  }

  binding
}

// Whether a binding is sure to run between an earlier one and a use.
fn overwrites(later: Binding, earlier: Binding, use: Use) -> Bool {
  later.is_top_level and later.origin is not :star(_) and earlier.end < later.end < use.end
}

// A name that came from the library isn't replaced by a part of the library that doesn't list it.
fn rules_out_star(index: Index, binding: Binding, star: Import) -> Bool {
  binding.origin is :imported(from) and index.has_path(from.path) and index.has_path(star.path)
}

// Whether a use may start with the builtin of its name.
pub fn may_be_builtin(script: Outline, use: Use) -> Bool {
  bindings = scopes.look_up(script.scopes, use.scope, use.root else return false)
  builtin = bindings.first_where(binding => binding.origin == :builtin) else return false
  not bindings.any(later => overwrites(later, builtin, use))
}

// Whether the builtins or a star import may give a script's module this name. The library's own
// modules only give the names that the signatures list.
pub fn is_implicit(index: Index, script: Outline, name: Str) -> Bool {
  scopes.look_up(script.scopes, 0, name).any(binding => match binding.origin {
    :builtin => true
    :star(from) => not index.has_path(from.path) or index.has_path("{from.path}.{name}")
    :imported(_) | :local => false
  })
}
