import ./library { Library }
import ./outline { Python }

// Rewrites every call of f. Returns none if a comment is in the way.
fn rewritten(before: Str, after: Str, script: Str) -> Text? {
  change = Library.read("m.f({before})", "m.f({after})", "").functions.get("m.f")?.change
    else panic("f is in both")

  found = Python.outline(script)
  var edits = List<Edit>()
  for use in found.uses {
    if use.root == "f" and use.role is :call(call) {
      edits.push(
        try Edit.of(call, plan.plan(change, call.arguments.map(written => written.argument)))
      )
    }
  }

  apply(found.text, edits)
}

test "spacing and comments stay" {
  expect rewritten("x, y", "y, x", "é = f( (1) ,  # x\n  y = 2, )  # done")
    == "é = f( x=(1) ,  # x\n  y = 2, )  # done"
}

test "defaults follow the call's layout" {
  for (script, expected) in [
    ("f()", "f(a=1, b=2)"),
    ("f(0,)", "f(0, a=1, b=2,)"),
    ("f(\n  0)", "f(\n  0, a=1, b=2)"),
    ("f(\n  0\n  ,)", "f(\n  0, a=1, b=2\n  ,)"),
    ("f(\n  0,  # x\n)", "f(\n  0,  # x\n  a=1,\n  b=2,\n)"),
    ("f(\r\n\t0  # x, y\r\n )", "f(\r\n\t0,  # x, y\r\n\ta=1,\r\n\tb=2,\r\n )"),
    ("f(i for i in y)", "f((i for i in y), a=1, b=2)"),
  ] {
    expect rewritten("x=0, a=1, b=2", "x=0, a=8, b=9", script) == expected
  }
}

test "commas and line breaks don't depend on the keywords' order" {
  planned = [
    Planned { value: :default("1"), passing: :keyword("a") },
    Planned { value: :given(0), passing: :keyword("x") },
    Planned { value: :default("2"), passing: :keyword("b") },
  ]

  for (script, expected) in [
    ("f( 0 ,)", "f( a=1, x=0, b=2 ,)"),
    ("f(\n  0)", "f(\n  a=1, x=0, b=2)"),
    ("f(\n  0,\n)", "f(\n  a=1,\n  x=0,\n  b=2,\n)"),
    ("f(\r\n\tx = 0\r\n )", "f(\r\n\ta=1,\r\n\tx = 0,\r\n\tb=2,\r\n )"),
  ] {
    :call(call) = Python.outline(script).uses[0].role else panic("f is called")
    made = Edit.of(call, planned) else panic("there's no comment")
    expect apply(script, [made]) == expected
  }
}

test "a placeholder goes before the argument that needs it" {
  expect rewritten("x, y", "x, m=7, y=0, /", "f(\n 1,  # x\n 2,  # y\n)")
    == "f(\n 1,  # x\n 7, 2,  # y\n)"
}

test "a walrus gets parentheses after a keyword" {
  expect rewritten("x, y", "y, x", "f(a := 1, (b := 2))") == "f(x=(a := 1), y=(b := 2))"
}

test "a call inside an argument that moves is rewritten too" {
  expect rewritten("x, y", "y, x, /", "f(g(f(1, 2), f(3, y=4)), 5); f(6, 7)")
    == "f(5, g(f(2, 1), f(4, 3))); f(7, 6)"
}

test "a comment is never dropped or parted from its argument" {
  expect rewritten("x, y", "y, x, /", each("f(1,  # x\n 2)", "f(1, 2  # y\n)")) is none
  expect rewritten("x", "x, /", "f(x=  # in mm\n 1)") is none
}
