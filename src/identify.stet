// Decides whether a dotted name in a script is one of the library's changed functions.
import ./by_name
import ./classes { Class }
import ./index { Index, containers }
import ./library { Function, last_part }
import ./members { Members }
import ./objects { Followed }
import ./outline { Attribute, Outline, Use }
import ./readings { Reading }

pub type Identity =
  | certainly(Function)
  | on_object(Function)  // surely this method, and Python passes its object as `self`
  | perhaps(List<Function>)
  | container(Text)  // a module or a class that has changed functions in it
  | unrelated

// What the uses of one script are judged by.
type Evidence {
  index: read Index,
  script: read Outline,

  // After `scope.acquire = wrapper`, a call of scope.acquire may not be the library's.
  replaced: Set<Text>,
}

// Returns the identity of each of a script's uses.
pub fn each_use(index: Index, script: Outline) -> List<Identity> {
  evidence = Evidence { index, script, replaced: replaced_paths(index, script) }
  followed = evidence.follow_objects()
  List.filled_by(script.uses.size, at => evidence.judge(at, followed))
}

fn replaced_paths(index: Index, script: Outline) -> Set<Text> {
  var replaced = Set<Text>()
  for use in script.uses {
    if use.role != :assigned { continue }
    for reading in readings.of(index, script, use) {
      replaced.add(reading.full_name() else continue)
    }
  }

  replaced
}

// Whether a call by this full name of a function surely follows its signature.
fn Evidence.is_sure(self, function: Function, path: Str) -> Bool {
  is_replaced = @replaced.has(path) or containers(path).any(outer => @replaced.has(outer))
  not is_replaced and not function.may_be_bound()
}

fn Evidence.follow_objects(self) -> List<Followed> {
  made = @script.uses.map(use => @class_made(use))
  members = if @index.follows_methods { @index.library.members } else { Members {} }
  objects.follow(@script, made, members, name => readings.is_implicit(@index, @script, name))
}

// The class of a use's result, if it's a sure call by a function's name.
fn Evidence.class_made(self, use: Use) -> Class? {
  if not use.is_call() { return none }
  [only] = readings.of(@index, @script, use) else return none
  path = try only.full_name()
  function = try @index.library.functions.get(path)
  if @is_sure(function, path) { function.gives } else { none }
}

fn Evidence.judge(self, at: Size, followed: [Followed]) -> Identity {
  use = @script.uses[at]
  match use.role {
    :fetch(:module(modules)) =>
      :container(by_name.changed_module(@index, @script, use, modules) else return :unrelated)
    :fetch(:attribute(attribute)) => {
      if not by_name.may_be_getattr(@index, @script, use) or @is_owner_listed(attribute, followed) {
        return :unrelated
      }

      only_methods(@judge_value(attribute.as_reference(use), followed[at]))
    }
    :call(_) | :call_in_f_string(_) | :reference | :assigned => @judge_value(use, followed[at])
  }
}

// In getattr(scope.Camera, "snap"), the class is already listed as a value.
fn Evidence.is_owner_listed(self, attribute: Attribute, followed: [Followed]) -> Bool {
  owner = attribute.owner else return false
  @script.uses[owner].role == :reference and @judge(owner, followed) is not :unrelated
}

// What getattr takes only counts if it's a method.
fn only_methods(take identity: Identity) -> Identity {
  match identity {
    :on_object(_) => identity
    :perhaps(functions) => :perhaps(functions.filter(function => function.is_method()))
    :certainly(_) | :container(_) | :unrelated => :unrelated
  }
}

// A sure object settles what a use is. Otherwise its name has to.
fn Evidence.judge_value(self, use: Use, followed: Followed) -> Identity {
  match followed {
    :sure_method(_, method) if not method.is_changed() => :unrelated
    :sure_method(class, method) if class.is_switched => :perhaps([method])
    :sure_method(_, method) => :on_object(method)
    :sure_object => :unrelated
    :other_member(class) => @judge_name(use, class)
    :not_followed => @judge_name(use, none)
  }
}

// `class` is that of the object that the use is an attribute of, if that's sure.
fn Evidence.judge_name(self, use: Use, class: Class?) -> Identity {
  possible = readings.of(@index, @script, use)
  if possible is [only] and @sure_function(use, only) is some(function) {
    return :certainly(function)
  }

  suspects = possible.flat_map(reading => @suspects(use, reading))
  changed = @index.functions_among(suspects)
    + possible.flat_map(reading => @index.library.changed_at(reading.full_name() else return []))
  displaced = possible.flat_map(reading => @displaced_methods(use, reading, class))

  // The report names the first that a call may be affected by.
  functions = if class is none { changed + displaced } else { displaced + changed }
  if not functions.is_empty() { return :perhaps(functions) }

  path = likeliest_container(use, possible, suspects) else return :unrelated
  :container(@index.changed_container(path) else panic("a suspect is a function or a container"))
}

// The changed function that a use surely is, if it has just this reading.
fn Evidence.sure_function(self, use: Use, reading: Reading) -> Function? {
  path = try reading.full_name()

  // A call is only rewritten under a name that the signatures list.
  if use.is_call() and not @index.library.lists_change(path) { return none }

  function = try @index.library.changed_at(path).first()
  if use.role == :assigned or @is_sure(function, path) { function } else { none }
}

// The changed functions and containers that one reading of a use might be.
fn Evidence.suspects(self, use: Use, reading: Reading) -> List<Text> {
  if use.role == :assigned and not @index.lists(reading) { return [] }
  if reading != :of_value { return @index.reachable_as(reading) }

  // An unknown object may be one of the library's objects, or one of its modules.
  namesakes = @index.suspects_named(use.attributes.last() else return [])
  if use.role != :reference or use.attributes.any(name => @index.is_class_attribute(name)) {
    return namesakes
  }

  // An attribute that isn't called, as in options.save, is most likely data.
  methods = @index.functions_among(namesakes).filter(function => function.is_method())
  methods.map(method => method.name)
}

// The methods that one reading of a use might be, if it's on an object whose class changes.
fn Evidence.displaced_methods(self, use: Use, reading: Reading, class: Class?) -> List<Function> {
  is_known = reading.is_independent()
    or (reading.full_name() is some(path) and @index.library.has_function(path))
  if is_known or use.role == :assigned { return [] }

  name = last_part(reading.spelling() else use.attributes.last() else return [])
  @index.library.members.displaced(class, name)
}

fn likeliest_container(use: Use, possible: [Reading], suspects: [Text]) -> Text? {
  for reading in possible {
    if reading.full_name() is some(path) and suspects.has(path) { return path }
  }

  // A script's own variable isn't taken for a module that a star import might have handed on.
  if use.attributes.is_empty() and possible.has(:of_value) { none } else { suspects.first() }
}
