// Works out what a dotted name may stand for, from the bindings that its first part may see.
import ./index { Index }
import ./outline { Outline, Use }
import ./scopes { Binding, Import }

// The first two have the whole dotted name, with any alias spelled out.
pub type Reading =
  | imported(Import)
  | supplied(Text)  // by the program that runs the script, which may have got it from anywhere
  | of_value        // It starts from a value that wasn't imported.

pub fn Reading.spelling(self) -> Str? {
  match self {
    :imported(from) => from.path
    :supplied(name) => name
    :of_value => none
  }
}

// The name to look up in the signatures. Any other spelling may only lead to the library.
pub fn Reading.full_name(self) -> Str? {
  :imported(from) = self else return none
  from.full_name()
}

pub fn Reading.is_independent(self) -> Bool { self is :imported(from) and from.is_independent() }

pub fn of(index: Index, script: Outline, use: Use) -> List<Reading> {
  root = use.root else return [:of_value]
  written =
    scopes.look_up(script.scopes, use.scope, root).filter(binding => may_bind(index, binding, root))
  bindings = written.map(binding => resolve_star(index, binding, root))
  suffix = use.attributes.map(attribute => ".{attribute}").join("")

  var readings = List<Reading>()
  for at, binding in bindings {
    is_unnamed = written[at].origin is :star(_) | :builtin
    if is_unnamed and bindings.any(later => overwrites(later, binding, use)) { continue }

    match binding.origin {
      :imported(from) =>
        readings.push_unique(:imported(Import { ..from, path: from.path + suffix }))
      :local | :builtin => readings.push_unique(:of_value)
      :star(from) => if not bindings.any(other => rules_out_star(index, other, from)) {
        readings.push_unique(:imported(from.member(root + suffix)))
      }
    }
  }

  if may_be_unbound(index, bindings, use) { readings.push(:supplied(root + suffix)) }
  readings
}

// Nothing says that a star import from outside the library binds a name.
fn may_be_unbound(index: Index, bindings: [Binding], use: Use) -> Bool {
  bindings.all(
    binding => (use.scope == 0 and use.end < binding.end)
      or (binding.origin is :star(from) and not index.is_in_library(from))
  )
}

// A package like numpy has nothing with the name of the library itself.
fn may_bind(index: Index, binding: Binding, name: Str) -> Bool {
  not (binding.origin is :star(from) and from.is_independent() and index.has_path(name))
}

// A star import from the library is an ordinary import of each public name that the signatures
// list.
fn resolve_star(index: Index, binding: Binding, name: Str) -> Binding {
  if name.starts_with("_") { return binding }
  if binding.origin is :star(from) and index.is_in_library(from.member(name)) {
    return Binding { ..binding, origin: :imported(from.member(name)) }
  }

  binding
}

// Whether a binding is sure to run between an earlier one and a use.
fn overwrites(later: Binding, earlier: Binding, use: Use) -> Bool {
  later.is_top_level and later.origin is not :star(_) and earlier.end < later.end < use.end
}

// A name that came from the library isn't replaced by a part of the library that doesn't list it.
fn rules_out_star(index: Index, binding: Binding, star: Import) -> Bool {
  binding.origin is :imported(from) and index.is_in_library(from) and index.is_in_library(star)
}

// Whether a use may start with the builtin of its name.
pub fn may_be_builtin(script: Outline, use: Use) -> Bool {
  bindings = scopes.look_up(script.scopes, use.scope, use.root else return false)
  builtin = bindings.first_where(binding => binding.origin == :builtin) else return false
  not bindings.any(later => overwrites(later, builtin, use))
}

// Whether the builtins or a star import may give a script's module this name. The library's own
// modules only give the names that the signatures list.
pub fn is_implicit(index: Index, script: Outline, name: Str) -> Bool {
  scopes.look_up(script.scopes, 0, name).any(binding => match binding.origin {
    :builtin => true
    :star(from) => not index.is_in_library(from) or index.is_in_library(from.member(name))
    :imported(_) | :local => false
  })
}
