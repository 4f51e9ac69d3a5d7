// Decides whether `self.cam` can only hold what a script assigns to `.cam`.
import ./outline { Outline, Use }
import ./scopes

// With one of these, a class can answer for any attribute.
const hooks: List<Text> = ["__getattr__", "__getattribute__", "__setattr__"]

pub type Attributes {
  // These two cover every object, and are keyed by `unmangled` names.
  values: Map<Text, List<Size>> = Map(),  // the uses whose values are assigned
  unknown: Set<Text> = Set(),             // those that are assigned any other value but None

  set_by_class: Set<(Size, Text)> = Set(),         // A class is named by its scope.
  in_class_bodies: Map<Text, List<Size>> = Map(),  // the classes that have each name
  not_just_called: Set<Text> = Set(),              // the parts of dotted names
}

pub fn Attributes.of(script: Outline) -> Attributes {
  var found = Attributes {}
  for assignment in script.attribute_assignments {
    target = script.uses[assignment.target]
    name = target.attributes.last() else panic("the target is an attribute")
    match assignment.value {
      :python_none => {}
      :of_use(at) => found.values.get_or_insert(unmangled(name), []).push(at)
      :other => found.unknown.add(unmangled(name))
    }

    if target.attributes.size == 1 and class_of_root(script, target) is some(class) {
      found.set_by_class.add((class.scope, name))
    }
  }

  for at, scope in script.scopes {
    if not scope.is_class { continue }
    for name, _ in scope.bindings {
      found.in_class_bodies.get_or_insert(unmangled(name), []).push(at)
    }
  }

  for use in script.uses {
    if use.role is :fetch(_) { continue }  // It has another use, as a call or a reference.
    var parts = if use.root is some(root) { [root] + use.attributes } else { copy use.attributes }
    if use.is_call() { _ = parts.pop() }
    found.not_just_called.extend(parts)
  }

  found
}

// Whether a use starts with an attribute of `self` that can hold nothing but its `values`, or None.
pub fn Attributes.is_followed(self, script: Outline, use: Use) -> Bool {
  name = use.attributes.first() else return false
  class = class_of_root(script, use) else return false
  @set_by_class.has((class.scope, name))
    and not @unknown.has(unmangled(name))
    and not ([name] + hooks).any(member => @may_have_in_body(script, class, member))
}

pub fn Attributes.values_of(self, name: Str) -> List<Size> { @values.get(unmangled(name)) else [] }

fn Attributes.may_have_in_body(self, script: Outline, class: OwnClass, name: Str) -> Bool {
  classes = @in_class_bodies.get(unmangled(name)) else return false
  own = script.scopes[class.scope]
  is_only_annotated = own.variables.has(name) and not own.binds(name)

  // If the class is a base, or a method is taken from it, `self` may belong to another class.
  classes.any(at => if at == class.scope {
    not is_only_annotated
  } else {
    @not_just_called.has(class.name)
  })
}

data OwnClass { scope: Size, name: Text }

// Returns none unless the use starts with a method's `self`.
fn class_of_root(script: Outline, use: Use) -> OwnClass? {
  method = script.scopes[scopes.owners(script.scopes, use.scope, try use.root)[0]]
  instance = try method.instance
  if use.root != instance.parameter { return none }
  OwnClass { scope: try method.parent, name: instance.class_name }
}

// Gives __cam and _Rig__cam one spelling.
fn unmangled(name: Str) -> Text {
  if not scopes.is_private(name) { return name }
  "__{name.split_text("__").last() else panic("a split has a part")}"
}
