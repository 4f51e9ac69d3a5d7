// Works out which values surely belong to one of the library's classes, given where each comes
// from. Values may come from each other in a circle, as in `cam = cam.reopen()`.
import ./classes { Class }
import ./members { Members }

// Other values are named by their places in the same list.
pub type Source =
  | unknown
  | made(Class)
  | one_of(List<Size>)
  | method_result(object: Size, method: Text)

fn Source.inputs(self) -> List<Size> {
  match self {
    :unknown | :made(_) => []
    :one_of(values) => values
    :method_result(object, _) => [object]
  }
}

// The class that this gives when an input has the given one.
fn Source.passes_on(self, class: Class, members: Members) -> Class? {
  :method_result(_, name) = self else return class
  members.method(class, name)?.gives
}

// Whether an object can get to a value in this many steps. Its `kind` is its class, or none if it's
// any other sort of object.
spec fn can_hold(sources: [Source], members: Members, at: Int, kind: Class?, steps: Int) -> Bool {
  decreases max(steps, 0)

  if steps <= 0 { return false }
  source = sources.get(at) else return false
  match source {
    :unknown => true
    :made(class) => kind == class
    :one_of(values) => any value in values { can_hold(sources, members, value, kind, steps - 1) }
    :method_result(object, name) => any owner: Class? {
      can_hold(sources, members, object, owner, steps - 1)
        and if owner is some(class) and members.method(class, name)?.gives is some(declared) {
          kind == declared
        }
    }
  }
}

spec fn follows_from_inputs(
  source: Source,
  class: Class,
  classes: [Class?],
  members: Members,
) -> Bool {
  match source {
    :unknown => false
    :made(made) => made == class
    :one_of(values) => every value in values { value < classes.size and classes[value] == class }
    :method_result(object, name) => object < classes.size
      and classes[object] is some(owner)
      and members.method(owner, name)?.gives == class
  }
}

spec fn is_consistent(sources: [Source], classes: [Class?], members: Members) -> Bool {
  classes.size == sources.size and every at, source in sources {
    if classes[at] is some(class) { follows_from_inputs(source, class, classes, members) }
  }
}

proof fn holds_nothing_else(sources: [Source], classes: [Class?], members: Members, steps: Int) {
  require is_consistent(sources, classes, members)
  claim every at, class in classes {
    every kind: Class? {
      if class is not none and can_hold(sources, members, at, kind, steps) { kind == class }
    }
  }

  decreases max(steps, 0)

  if steps > 0 { holds_nothing_else(sources, classes, members, steps - 1) }
}

pub fn sure_classes(sources: [Source], members: Members) -> List<Class?> {
  // **Nothing but that class.** No other object can get to a sure value, by a route of any length.
  claim every steps: Int {
    every at, class in result {
      every kind: Class? {
        if class is not none and can_hold(sources, members, at, kind, steps) { kind == class }
      }
    }
  } by {
    holds_nothing_else(sources, result, members, steps)
  }

  readers = readers_of(sources)
  var classes = first_guesses(sources, readers, members), doubted = List<Size>()
  for at, source in sources {
    if classes[at] is some(class) and not is_borne_out(source, class, classes, members) {
      doubted.push(at)
    }
  }

  while doubted.pop() is some(at) {
    invariant classes.size == sources.size
    invariant every other, source in sources {
      if classes[other] is some(class) {
        doubted.has(other) or follows_from_inputs(source, class, classes, members)
      }
    }

    if classes[at] is none { continue }
    classes[at] = none
    doubted.extend(readers[at])
  }

  classes
}

// For each value, returns those that have it as an input.
fn readers_of(sources: [Source]) -> List<List<Size>> {
  claim result.size == sources.size
  claim every at, source in sources {
    every input in source.inputs() { input < result.size and result[input].has(at) }
  }

  var readers = List.filled(sources.size, List<Size>())
  for at, source in sources {
    for input in source.inputs() { readers[input].push(at) }
  }

  readers
}

// Gives each value the first class that reaches it by any route.
fn first_guesses(sources: [Source], readers: [List<Size>], members: Members) -> List<Class?> {
  var classes = List<Class?>.filled(sources.size, none), pending = List<(Size, Class)>()
  for at, source in sources {
    if source is :made(class) { pending.push((at, class)) }
  }

  while pending.pop() is some((at, class)) {
    if classes[at] is not none { continue }
    classes[at] = class
    for reader in readers[at] {
      pending.push((reader, sources[reader].passes_on(class, members) else continue))
    }
  }

  classes
}

fn is_borne_out(source: Source, class: Class, classes: [Class?], members: Members) -> Bool {
  claim if result { follows_from_inputs(source, class, classes, members) }

  match source {
    :unknown => false
    :made(made) => made == class
    :one_of(values) => values.all(value => classes[value] == class)
    :method_result(object, _) =>
      classes[object] is some(owner) and source.passes_on(owner, members) == class
  }
}
