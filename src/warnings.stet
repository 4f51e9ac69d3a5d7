// Points out what the migration has to take on trust from the files that staff provide.
import ./change { Change }
import ./library { Library }

pub fn about(listed: Library) -> List<Text> {
  var warnings = List<Text>()
  for name, function in listed.functions {
    known = function.change else continue
    for doubt in unchecked_defaults(known) + possible_renames(known) {
      warnings.push("{name}: {doubt}")
    }

    if function.is_changed() and function.may_be_bound() {
      warnings.push("{name}: calls are only listed, since Python may pass the first argument")
    }
  }

  warnings
}

// The same text, such as DEFAULT_GAIN, may stand for another value in the new library.
fn unchecked_defaults(known: Change) -> List<Text> {
  known.before.parameters.filter_map(parameter => {
    :expression(source) = try parameter.default else return none
    if known.successor(parameter.name)?.default != parameter.default { return none }
    "{parameter.name}={source} is assumed to have the same value as before"
  })
}

// If a rename is missing, calls that left the parameter out get the new default unnoticed.
fn possible_renames(known: Change) -> List<Text> {
  successors = known.before.parameters.filter_map(parameter => known.successor(parameter.name))
  added = known.after.parameters.filter(parameter => not successors.has(parameter))
  if added.is_empty() { return [] }

  added_names = added.map(parameter => parameter.name).join(" or ")
  removed = known.before.parameters.filter(parameter => known.successor(parameter.name) is none)
  removed.map(
    parameter => "{parameter.name} is assumed to be removed, and not renamed to {added_names}"
  )
}

test "an unlisted rename and a default that isn't a literal are pointed out" {
  expect about(Library.read("m.f(a=1, g=GAIN)", "m.f(b=2, g=GAIN)", "")) == [
    "m.f: g=GAIN is assumed to have the same value as before",
    "m.f: a is assumed to be removed, and not renamed to b",
  ]

  expect about(Library.read("m.f(a=1, g=GAIN)", "m.f(b=2, g=1, c=3)", "m.f: a -> b")).is_empty()
}

test "a method whose calls can't be rewritten is pointed out" {
  before = "m.C()\nm.C.f(self, a=1)\nm.C.g(cls, a=1)\nm.C.h(cls)"
  expect about(Library.read(before, before.replace("1", "2"), ""))
    == ["m.C.g: calls are only listed, since Python may pass the first argument"]
}
