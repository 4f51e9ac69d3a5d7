// Works out which class an object had and has now, and what that does to its methods. The
// signatures may list a method under any of its class's names.
import ./change { Change }
import ./library { Declared, Function, last_part }
import ./members { Member, Members }

// An object's class, by the name that its aliases stand for in each file.
pub data Class {
  old_name: Text,
  new_name: Text,
  is_switched: Bool = false,  // The old class lives on, and the object now has another.
}

// One file of signatures.
type Listing {
  declared: Map<Text, Declared>,

  // The full names of what's listed in each class, by its home and their own last parts.
  members: Map<Text, Map<Text, List<Text>>>,
}

fn Listing.of(declared: Map<Text, Declared>) -> Listing {
  var listing = Listing { declared, members: Map() }
  for name, _ in declared {
    owner = listing.home(name.cut_last('.').0)
    listing.members.get_or_insert(owner, Map()).get_or_insert(last_part(name), []).push(name)
  }

  listing
}

fn Listing.home(self, name: Str) -> Text { @declared.get(name)?.home else name }

fn Listing.has_members(self, name: Str) -> Bool { @members.has(@home(name)) }

fn Listing.member_names(self, home: Str) -> List<Text> { @members.get(home)?.keys() else [] }

fn Listing.is_constructor(self, name: Str) -> Bool { @declared.has(name) and @has_members(name) }

// What follows a function's `->`, if that's a full name.
fn Listing.result_of(self, name: Str) -> Text? {
  written = try @declared.get(name)?.result
  if written.has('.') { written } else { none }
}

// A function's declared result if the file lists that, or else the class that it constructs.
fn Listing.class_given(self, name: Str) -> Text? {
  if @result_of(name) is some(class) and (@declared.has(class) or @has_members(class)) {
    return class
  }

  if @is_constructor(name) { name } else { none }
}

pub type Classes { before: Listing, after: Listing }

pub fn Classes.of(before: Map<Text, Declared>, after: Map<Text, Declared>) -> Classes {
  Classes { before: Listing.of(before), after: Listing.of(after) }
}

// The class of an object, given a name for it in each file.
fn Classes.named(self, was: Str, now: Str) -> Class {
  old_name = @before.home(was)
  new_name = @after.declared.get(now)?.home else @after.home(@before.home(now))
  is_switched = @after.declared.get(old_name) is some(kept) and kept.home != new_name
  Class { old_name, new_name, is_switched }
}

// The class of what a call gives, if it reached the function `was` and now reaches `now`.
pub fn Classes.given_by(self, was: Str, now: Str) -> Class? {
  old_class = try @before.class_given(was)
  if @after.class_given(now) is some(new_class) { return @named(old_class, new_class) }

  // The new signatures list no methods for it.
  if @before.is_constructor(was) { return @named(old_class, now) }
  @named(old_class, try @after.result_of(now))
}

// Pairs each old full name of a class's member with its new one, which the new signatures may lack.
fn Classes.counterparts(self, class: Class, name: Str) -> List<(Text, Text)> {
  old_paths = @before.members[class.old_name][name]
  new_paths: List<Text> =
    @after.members.get(class.new_name)?.get(name) else ["{class.new_name}.{name}"]
  in_both = old_paths.filter(path => new_paths.has(path))
  if not in_both.is_empty() { return in_both.map(path => (path, path)) }

  old_paths.flat_map(was => new_paths.map(now => (was, now)))
}

// The old function `was`, for a call that now reaches `now`. Its renames don't hold for another.
fn Classes.compare(self, functions: Map<Text, Function>, was: Str, now: Str) -> Function {
  function = functions[was]
  if was == now { return function }

  changed = @after.declared.get(now)
    .map(other => Change { before: function.before, after: other.signature })
  Function { ..function, change: changed }
}

fn Classes.member(self, functions: Map<Text, Function>, class: Class, name: Str) -> Member {
  pairs = @counterparts(class, name)
  Member {
    entries: pairs.map(((was, now)) => @compare(functions, was, now)),
    is_displaced: pairs.all(((was, now)) => was != now),
    method: @agreed_method(functions, class, name),
  }
}

fn Classes.agreed_method(
  self,
  functions: Map<Text, Function>,
  class: Class,
  name: Str,
) -> Function? {
  listed = @before.members[class.old_name][name]
    .map(path => functions[path])
    .filter(function => @is_method_of(class, function))
  kept = listed.filter(function => function.change is not none)
  chosen = try (kept.first() else listed.first())
  if kept.all(other => other.change == chosen.change) { chosen } else { none }
}

// Whether a function takes `self`, and is listed under a name that's this class's in both files.
fn Classes.is_method_of(self, class: Class, function: Function) -> Bool {
  first = function.before.parameters.first() else return false
  owner = function.name.cut_last('.').0
  function.is_in_class
    and first.name == "self"
    and first.kind != :keyword_only
    and @named(owner, owner) == class
}

pub fn Classes.members(self, functions: Map<Text, Function>) -> Members {
  var found = Members { given_classes: @given_classes(functions) }
  for path, _ in functions {
    if @before.is_constructor(path) {
      @add_paths(edit found.classes_by_path, path, @named(path, path), [])
    }
  }

  var classes = copy found.given_classes
  for _, named in found.classes_by_path { classes.extend(named) }
  for class in classes {
    for name in @before.member_names(class.old_name) {
      found.by_name.get_or_insert(name, Map()).put(class, @member(functions, class, name))
    }
  }

  found
}

// The classes of the objects that functions give, and of those that their methods give in turn.
fn Classes.given_classes(self, functions: Map<Text, Function>) -> Set<Class> {
  var seen = Set<Class>()
  var pending = functions.filter_map((_, function) => function.gives).reversed()
  while pending.pop() is some(class) {
    if not seen.add(class) { continue }

    for name in @before.member_names(class.old_name) {
      for (was, now) in @counterparts(class, name) {
        if @after.declared.has(now) and @given_by(was, now) is some(given) { pending.push(given) }
      }
    }
  }

  seen
}

// Adds the full names of a class's members under `path`, and those of the classes inside it.
fn Classes.add_paths(
  self,
  edit found: Map<Text, List<Class>>,
  path: Str,
  class: Class,
  outer: [Text],
) {
  if outer.has(class.old_name) { return }  // A class may have an alias inside itself.

  for name in @before.member_names(class.old_name) {
    inner = "{path}.{name}"
    found.get_or_insert(inner, []).push_unique(class)
    for (was, now) in @counterparts(class, name) {
      if @before.is_constructor(was) {
        @add_paths(edit found, inner, @named(was, now), outer + [class.old_name])
      }
    }
  }
}
