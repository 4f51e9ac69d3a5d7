// Follows the library's objects through a script, from the calls that make them.
import ./attributes { Attributes }
import ./classes { Class }
import ./flow { Source }
import ./library { Function }
import ./members { Members }
import ./outline { Outline, Use }
import ./scopes { Variable }

// What a use is, or the attribute that it may fetch, as far as objects go.
pub type Followed =
  | sure_object
  | sure_method(Class, Function)
  | other_member(Class)  // The object is sure, but this isn't a method that's followed.
  | not_followed

// What a use is of the value that it starts from.
type Access =
  | itself(Size)
  | method(object: Size, name: Text)
  | reassigned(object: Size)  // an attribute that the script assigns to, on this object or another
  | other

// The first sources are those of the script's uses. Each variable and attribute has one after them,
// which its uses share, so that the work doesn't grow with its assignments times its uses.
type Graph {
  sources: List<Source>,
  variables: Map<(Size, Text), Size> = Map(),
  attributes: Map<Text, Size> = Map(),
  assigned: Attributes,
}

// `made` has the class that each use gives, if it's a sure call of one of the library's functions.
// `is_implicit` says whether a star import or the builtins may give the module a name.
pub fn follow(
  script: Outline,
  made: [Class?],
  members: Members,
  is_implicit: fn(Str) -> Bool,
) -> List<Followed> {
  assigned = Set.of(
    script.uses.filter(use => use.role == :assigned).filter_map(use => use.attributes.last())
  )

  // Assigning to __class__ can give any object another class.
  if made.all(class => class is none) or assigned.has("__class__") {
    return List.filled(script.uses.size, :not_followed)
  }

  var graph = Graph {
    sources: made.map(class => class.map(it => Source.made(it)) else :unknown),
    assigned: Attributes.of(script),
  }

  var accesses = List<Access>()
  for at, use in script.uses {
    var access = graph.access(script, use.fetched_attribute() else use, is_implicit)
    match access {
      :itself(object) => graph.sources[at] = :one_of([object])
      :method(object, name) if assigned.has(name) and use.role != :assigned =>
        access = :reassigned(object)
      :method(object, name) if use.is_call() => graph.sources[at] = :method_result(object, name)
      :method(_, _) | :reassigned(_) | :other => {}
    }

    accesses.push(access)
  }

  classes = flow.sure_classes(graph.sources, members)
  accesses.map(access => match access {
    :itself(object) if classes[object] is not none => Followed.sure_object
    :method(object, name)
      if classes[object] is some(class) and members.method(class, name) is some(method) =>
        :sure_method(class, method)
    :method(object, _) | :reassigned(object) if classes[object] is some(class) =>
      :other_member(class)
    else => :not_followed
  })
}

fn Graph.access(edit self, script: Outline, use: Use, is_implicit: fn(Str) -> Bool) -> Access {
  var start = use.base, rest = use.attributes[..]
  if @assigned.is_followed(script, use) {
    start = @attribute(rest[0])
    rest = rest[1..]
  } else if use.root is some(root) {
    start = @variable(script, use, root, is_implicit)
  }

  object = start else return :other
  match rest {
    [] if use.role == :reference => :itself(object)
    [name] => :method(object, name)
    else => :other
  }
}

// Returns none if the use might see any other kind of binding.
fn Graph.variable(
  edit self,
  script: Outline,
  use: Use,
  name: Str,
  is_implicit: fn(Str) -> Bool,
) -> Size? {
  if scopes.is_private(name) { return none }

  owners = scopes.owners(script.scopes, use.scope, name)
  var variables = List<read Variable>()
  for owner in owners {
    if script.scopes[owner].variables.get(name) is some(variable) {
      variables.push(variable)
    } else if script.scopes[owner].binds(name) {
      return none
    }
  }

  if owners.has(0) and not variables.any(variable => variable.is_settled_at(use.end)) {
    // Until it's bound, a name may come from the program that runs the script.
    is_early = (use.scope == 0 or script.scopes[use.scope].is_class)
      and not variables.any(variable => variable.first_end is some(end) and end < use.end)
    if is_early or is_implicit(name) { return none }
  }

  key = (owners[0], copy name)
  if not @variables.has(key) {
    @variables[key] = @sources.size
    @sources.push(:one_of(variables.flat_map(variable => variable.values)))
  }

  @variables[key]
}

fn Graph.attribute(edit self, name: Str) -> Size {
  if not @attributes.has(name) {
    @attributes[name] = @sources.size
    @sources.push(:one_of(@assigned.values_of(name)))
  }

  @attributes[name]
}
