// Works out which class an object had and has now, and what that does to its methods. The
// signatures may list a method under any of its class's names.
import ./change { Change }
import ./library { Class, Declared, Displaced, Function, last_part }

// One file of signatures.
type Listing {
  declared: Map<Text, Declared>,

  // The full names of what's listed in each class, by its home and their own last parts.
  members: Map<Text, Map<Text, List<Text>>>,
}

fn Listing.of(declared: Map<Text, Declared>) -> Listing {
  var listing = Listing { declared, members: Map() }
  for name, _ in declared {
    owner = listing.home(name.cut_last('.').0)
    listing.members.get_or_insert(owner, Map()).get_or_insert(last_part(name), []).push(name)
  }

  listing
}

fn Listing.home(self, name: Str) -> Text { @declared.get(name)?.home else name }

fn Listing.has_members(self, name: Str) -> Bool { @members.has(@home(name)) }

fn Listing.is_constructor(self, name: Str) -> Bool { @declared.has(name) and @has_members(name) }

// What follows a function's `->`, if that's a full name.
fn Listing.result_of(self, name: Str) -> Text? {
  written = try @declared.get(name)?.result
  if written.has('.') { written } else { none }
}

// A function's declared result if the file lists that, or else the class that it constructs.
fn Listing.class_given(self, name: Str) -> Text? {
  if @result_of(name) is some(class) and (@declared.has(class) or @has_members(class)) {
    return class
  }

  if @is_constructor(name) { name } else { none }
}

pub type Classes { before: Listing, after: Listing }

pub fn Classes.of(before: Map<Text, Declared>, after: Map<Text, Declared>) -> Classes {
  Classes { before: Listing.of(before), after: Listing.of(after) }
}

// The class of an object, given a name for it in each file.
pub fn Classes.named(self, was: Str, now: Str) -> Class {
  old_name = @before.home(was)
  new_name = @after.declared.get(now)?.home else @after.home(@before.home(now))
  is_switched = @after.declared.get(old_name) is some(kept) and kept.home != new_name
  Class { old_name, new_name, is_switched }
}

// The class of what a call gives, if it reached the function `was` and now reaches `now`.
pub fn Classes.given_by(self, was: Str, now: Str) -> Class? {
  old_class = try @before.class_given(was)
  if @after.class_given(now) is some(new_class) { return @named(old_class, new_class) }

  // The new signatures list no methods for it.
  if @before.is_constructor(was) { return @named(old_class, now) }
  @named(old_class, try @after.result_of(now))
}

// Pairs the full name of each of a class's old members with that of its new one, which the new
// signatures may lack.
fn Classes.counterparts(self, class: Class) -> List<(Text, Text)> {
  old_members = @before.members.get(class.old_name) else return []
  var pairs = List<(Text, Text)>()
  for name, old_paths in old_members {
    new_paths: List<Text> =
      @after.members.get(class.new_name)?.get(name) else ["{class.new_name}.{name}"]
    in_both = old_paths.filter(path => new_paths.has(path))
    for path in in_both { pairs.push((path, path)) }
    if not in_both.is_empty() { continue }

    for was in old_paths {
      for now in new_paths { pairs.push((was, now)) }
    }
  }

  pairs
}

// The old function `was`, for a call that now reaches `now`. Its renames don't hold for another.
fn Classes.compare(self, functions: Map<Text, Function>, was: Str, now: Str) -> Function {
  function = functions[was]
  if was == now { return function }

  changed = @after.declared.get(now)
    .map(other => Change { before: function.before, after: other.signature })
  Function { ..function, change: changed }
}

pub fn Classes.displaced_methods(self, functions: Map<Text, Function>) -> Displaced {
  var displaced: Displaced = Map(), seen = Set<Class>()
  var pending = functions.filter_map((_, function) => function.gives).reversed()
  while pending.pop() is some(class) {
    if not seen.add(class) { continue }

    for (was, now) in @counterparts(class) {
      method = @compare(functions, was, now)
      if was != now and method.is_changed() {
        displaced.get_or_insert(last_part(was), []).push((class, method))
      }

      // The new class's method may give another class in turn.
      if @after.declared.has(now) and @given_by(was, now) is some(given) { pending.push(given) }
    }
  }

  displaced
}

// Returns the members of the classes, under each path that a script can reach them by.
pub fn Classes.members_by_path(self, functions: Map<Text, Function>) -> Map<Text, Function> {
  var found = Map<Text, Function>()
  for name, _ in functions {
    if @before.is_constructor(name) {
      @add_members(edit found, functions, name, @named(name, name), [])
    }
  }

  found
}

fn Classes.add_members(
  self,
  edit found: Map<Text, Function>,
  functions: Map<Text, Function>,
  path: Str,
  class: Class,
  outer: [Text],
) {
  if outer.has(class.old_name) { return }  // A class may have an alias inside itself.

  for (was, now) in @counterparts(class) {
    inner = "{path}.{last_part(was)}"
    is_settled = found.get(inner) is some(other) and other.is_changed()
    if not is_settled { found[inner] = @compare(functions, was, now) }
    if @before.is_constructor(was) {
      @add_members(edit found, functions, inner, @named(was, now), outer + [class.old_name])
    }
  }
}
