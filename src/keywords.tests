import ./index { Index }
import ./library { Library }
import ./migrate
import ./outline { Python }

// Migrates a script in which f's parameters change, and checks that nothing is listed.
fn migrated(before: Str, after: Str, script: Str) -> Text {
  start = "from m import f\n"
  index = Index.of(Library.read("m.f({before})", "m.f({after})", ""))
  migration = migrate.migrate(index, Python.outline("{start}{script}"), :as_declared)
  expect migration.findings.is_empty()
  migration.text.trim_prefix(start)
}

test "keywords and old defaults are sorted, and positions stay" {
  expect migrated("a, x, y, z=1", "a, z=2, *, y, x", "f(p, q, r)") == "f(p, z=1, y=r, x=q)"
  expect migrated("a, x, y", "m=7, a=0, /, *, y, x", "f(p,\n q,\n r)") == "f(7, p,\n y=r,\n x=q)"
}

test "keywords that go to ** come last, in their written order" {
  expect migrated("a, /, x, y=1, **k", "a, /, y=2, *, x, **k", "f(0, z=1, x=2, k=3, a=4)")
    == "f(0, y=1, x=2, z=1, k=3, a=4)"
}

test "a call isn't sorted at all if an argument would pass a possible side effect" {
  (x, y) = each(("g()", "h()"), ("g()", "v"), ("v", "p.y"), ("(v := 1)", "v"))
  expect migrated("x, y, z=1", "z, y, x", "f({x}, {y})") == "f(x={x}, y={y}, z=1)"
  expect migrated("x, z=1, **k", "z, x, **k", "f(y={y}, x={x})") == "f(y={y}, x={x}, z=1)"
}

test "side effects that keep their order don't stop the sort" {
  expect migrated("x, y", "y, x", "f(g(), 2)") == "f(y=2, x=g())"
  expect migrated("x, y, z=1", "z, x, y", "f(g(), h())") == "f(z=1, x=g(), y=h())"
}

test "a call with a comment among its arguments isn't sorted" {
  for (script, expected) in [
    ("f(  # x\n 0)", "f(  # x\n x=0, z=1)"),
    ("f(x=  # x\n 0)", "f(x=  # x\n 0, z=1)"),
    ("f(\n 0,  # x\n)", "f(\n x=0,  # x\n z=1,\n)"),
  ] {
    expect migrated("x, z=1", "z, x", script) == expected
  }
}

test "an argument moves whole, with any calls and comments inside it" {
  for (script, expected) in [
    ("f('#')  # x", "f(z=1, x='#')  # x"),
    ("f([0,  # x\n 1])", "f(z=1, x=[0,  # x\n 1])"),
    ("f(f(0))", "f(z=1, x=f(z=1, x=0))"),
    ("f(i for i in y)", "f(z=1, x=(i for i in y))"),
    (`f(**{'x': 0})`, "f(z=1, x=0)"),
  ] {
    expect migrated("x, z=1", "z, x", script) == expected
  }
}

test "a call that needs no change is neither sorted nor listed" {
  script = each("f(x=1, y=2)", `f"{f(x=1, y=2)}"`, "thing.f(x=1, y=2)")
  expect migrated("x, y", "y, x", script) == script
}
