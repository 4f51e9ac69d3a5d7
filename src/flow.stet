// Works out which values surely belong to one of the library's classes, given where each comes
// from. Values may come from each other in a circle, as in `cam = cam.reopen()`.
import ./library { Class, Methods }

// Other values are named by their places in the same list.
pub type Source =
  | unknown
  | made(Class)
  | one_of(List<Size>)
  | method_result(object: Size, method: Text)

fn Source.inputs(self) -> List<Size> {
  match self {
    :unknown | :made(_) => []
    :one_of(values) => values
    :method_result(object, _) => [object]
  }
}

// The class that this gives when an input has the given one.
fn Source.passes_on(self, class: Class, methods: Methods) -> Class? {
  :method_result(_, name) = self else return class
  methods.get((class, name))?.gives
}

pub fn sure_classes(sources: [Source], methods: Methods) -> List<Class?> {
  readers = readers_of(sources)
  var classes = first_guesses(sources, readers, methods), doubted = List<Size>()
  for at, source in sources {
    if classes[at] is some(class) and not is_borne_out(source, class, classes, methods) {
      doubted.push(at)
    }
  }

  while doubted.pop() is some(at) {
    if classes[at] is none { continue }
    classes[at] = none
    doubted.extend(readers[at])
  }

  classes
}

// For each value, returns those that have it as an input.
fn readers_of(sources: [Source]) -> List<List<Size>> {
  var readers = List.filled(sources.size, List<Size>())
  for at, source in sources {
    for input in source.inputs() { readers[input].push(at) }
  }

  readers
}

// Gives each value the first class that reaches it by any route.
fn first_guesses(sources: [Source], readers: [List<Size>], methods: Methods) -> List<Class?> {
  var classes = List<Class?>.filled(sources.size, none), pending = List<(Size, Class)>()
  for at, source in sources {
    if source is :made(class) { pending.push((at, class)) }
  }

  while pending.pop() is some((at, class)) {
    if classes[at] is not none { continue }
    classes[at] = class
    for reader in readers[at] {
      pending.push((reader, sources[reader].passes_on(class, methods) else continue))
    }
  }

  classes
}

fn is_borne_out(source: Source, class: Class, classes: [Class?], methods: Methods) -> Bool {
  source.inputs()
    .all(input => classes[input] is some(given) and source.passes_on(given, methods) == class)
}
