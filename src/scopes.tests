import ./outline { Python }

// Where the m of `m.probe` may have come from, in a script that starts with `import m`.
fn origins(script: Str) -> Text {
  found = Python.outline("import m\n{script}")
  use = found.uses.first_where(use => use.attributes == ["probe"]) else panic("there's a probe")
  look_up(found.scopes, use.scope, "m").map(binding => shown(binding.origin)).sorted().join(" ")
}

fn shown(origin: Origin) -> Text {
  match origin {
    :imported(from) if from.home == :among_scripts => ".{from.path}"
    :imported(from) => from.path
    :star(from) => "{from.path}.*"
    :builtin => "builtin"
    :local => "local"
  }
}

test "each form of import is followed" {
  expect origins("import m.stage\nm.probe") == "m m"
  expect origins("def f():\n import a.b as m\n m.probe") == "a.b"
  expect origins("def f():\n from a.b import c as m\n return lambda: m.probe") == "a.b.c"
  expect origins("from .a import m\nm.probe") == ".a.m m"
  expect origins("from a import *\nm.probe") == "a.* m"
}

test "a local name hides an import" {
  expect origins(
    each(
      "def f(m): m.probe",
      "def f(*m): m.probe",
      "async def f(m): m.probe",
      "def f():\n class m: pass\n m.probe",
      "def f():\n match a:\n  case \{**m}: m.probe",
      "lambda *, m: m.probe",
      "def f():\n m.probe\n m = 1",
      "def f(m):\n def g(): m.probe",
      "[m.probe for m in ms]",
      "def f():\n with a as m: m.probe",
      "def f():\n try: pass\n except E as m: m.probe",
      "def f():\n match a:\n  case [*m]: m.probe",
    )
  ) == "local"
}

test "a name in another scope doesn't" {
  expect origins(
    each(
      "def f(m=m.probe): pass",
      "@m.probe\ndef f(m): pass",
      "[m for m in m.probe]",
      "[m for m in ms]\nm.probe",
      "class C:\n m = 1\n def f(self): m.probe",
      "def f(m):\n def g():\n  global m\n  m.probe",
    )
  ) == "m"
}

test "a name that's bound twice may hold either" {
  expect origins(
    each(
      "m.probe\nm = 1",
      "def f():\n global m\n m = 1\nm.probe",
      "def f():\n import m\n def g():\n  nonlocal m\n  m = 1\n m.probe",
      "def f():\n import m\n class C:\n  m = 1\n  def g():\n   nonlocal m\n   m = 1\n m.probe",
      "[m := x for x in xs]\nm.probe",
      "class C:\n m = m.probe",
    )
  ) == "local m"
}

test "a look-up's work doesn't grow with the assignments to a name" {
  statement = each("m = 1", "m += 1", "for m in a: pass", "with a as m: pass", "(m := 1)", "del m")
  line_break = each("\n", "\n ")
  start = if line_break == "\n" { "" } else { each("def f():", "class C:", "def f():\n global m") }
  step = line_break + statement
  expect origins("{start}{step.repeat(9)}{line_break}m.probe")
    == origins("{start}{step}{line_break}m.probe")
}

test "a function's imports aren't handed on" {
  found = Python.outline("import a\ndef f(): import b\nclass C: import c")
  expect found.aliases().map(alias => alias.name) == ["a", "c"]
}
