// Decides whether `self.cam` can only hold what a script assigns to `.cam`.
import ./outline { Outline, Use }
import ./scopes

// With one of these, a class can answer for any attribute.
const hooks: List<Text> = ["__getattr__", "__getattribute__", "__setattr__"]

pub type Attributes {
  // These two cover every object, and are keyed by `unmangled` names.
  values: Map<Text, List<Size>> = Map(),  // the uses whose values are assigned
  unknown: Set<Text> = Set(),             // those that are assigned any other value but None

  set_by_class: Set<(Size, Text)> = Set(),         // A class is named by its scope.
  in_class_bodies: Map<Text, List<Size>> = Map(),  // the classes that have each name
  read_in_body: Set<(Size, Text)> = Set(),         // the bare names that each class's body uses

  // These two are of the parts of dotted names.
  neighbors: Set<(Text, Text)> = Set(),
  not_just_called: Set<Text> = Set(),
}

pub fn Attributes.of(script: Outline) -> Attributes {
  var found = Attributes {}
  for assignment in script.attribute_assignments {
    target = script.uses[assignment.target]
    name = target.attributes.last() else panic("the target is an attribute")
    match assignment.value {
      :python_none => {}
      :of_use(at) => found.values.get_or_insert(unmangled(name), []).push(at)
      :other => found.unknown.add(unmangled(name))
    }

    if target.attributes.size == 1 and method_of_root(script, target) is some(method) {
      found.set_by_class.add((method.class, name))
    }
  }

  for at, scope in script.scopes {
    if not scope.is_class { continue }
    for name, _ in scope.bindings {
      found.in_class_bodies.get_or_insert(unmangled(name), []).push(at)
    }
  }

  for use in script.uses {
    if use.role is :fetch(_) { continue }  // It has another use, as a call or a reference.
    var parts = if use.root is some(root) { [root] + use.attributes } else { copy use.attributes }
    if parts is [bare] and script.scopes[use.scope].is_class {
      found.read_in_body.add((use.scope, bare))
    }

    for at in 1..parts.size { found.neighbors.add((parts[at - 1], parts[at])) }
    if use.is_call() { _ = parts.pop() }
    found.not_just_called.extend(parts)
  }

  found
}

// Whether a use starts with an attribute of `self` that can hold nothing but its `values`, or None.
pub fn Attributes.is_followed(self, script: Outline, use: Use) -> Bool {
  name = use.attributes.first() else return false
  method = method_of_root(script, use) else return false
  @set_by_class.has((method.class, name))
    and not @is_taken(method)
    and not @unknown.has(unmangled(name))
    and not ([name] + hooks).any(member => @may_have_in_body(script, method, member))
}

pub fn Attributes.values_of(self, name: Str) -> List<Size> { @values.get(unmangled(name)) else [] }

// A method that's taken from its class, as in `Rig.step(thing)`, can be passed any object.
fn Attributes.is_taken(self, method: OwnMethod) -> Bool {
  @neighbors.has((method.class_name, method.name)) or @read_in_body.has((method.class, method.name))
}

fn Attributes.may_have_in_body(self, script: Outline, method: OwnMethod, name: Str) -> Bool {
  classes = @in_class_bodies.get(unmangled(name)) else return false
  own = script.scopes[method.class]
  is_only_annotated = own.variables.has(name) and not own.binds(name)

  // If the class is a base, `self` may belong to any of the script's other classes too.
  may_be_base = @not_just_called.has(method.class_name)
  classes.any(class => if class == method.class { not is_only_annotated } else { may_be_base })
}

data OwnMethod { name: Text, class: Size, class_name: Text }

// Returns the method whose `self` a use starts with.
fn method_of_root(script: Outline, use: Use) -> OwnMethod? {
  scope = script.scopes[scopes.owners(script.scopes, use.scope, try use.root)[0]]
  instance = try scope.instance
  if use.root != instance.parameter { return none }
  OwnMethod { name: instance.method_name, class: try scope.parent, class_name: instance.class_name }
}

// Gives __cam and _Rig__cam one spelling.
fn unmangled(name: Str) -> Text {
  if not scopes.is_private(name) { return name }
  "__{name.split_text("__").last() else panic("a split has a part")}"
}
