// (x, /, y, *, speed=1)
fn move() -> Signature {
  Signature {
    parameters: [
      Parameter { name: "x", kind: :positional_only },
      Parameter { name: "y" },
      Parameter { name: "speed", kind: :keyword_only, default: :literal("1") },
    ],
  }
}

test "arguments bind by position and by keyword" {
  expect move().bind([:positional, :positional]) == [:named("x"), :named("y")]
  expect move().bind([:positional, :keyword("speed"), :keyword("y")])
    == [:named("x"), :named("speed"), :named("y")]
}

test "what's left over goes to *args and **kwargs, even a positional-only name" {
  open = Signature { ..move(), var_positional: "args", var_keyword: "kwargs" }
  expect open.bind([:positional, :positional, :positional, :keyword("x")])
    == [:named("x"), :named("y"), :extra_position(0), :extra_keyword("x")]
}

test "a call that Python would refuse doesn't bind" {
  expect move().bind([:positional]) fails Misfit.missing("y")
  expect move().bind([:positional, :positional, :positional]) fails Misfit.too_many
  expect move().bind([:positional, :positional, :keyword("y")]) fails Misfit.repeated
  expect move().bind([:keyword("x"), :keyword("y")]) fails Misfit.unknown_keyword("x")
}

expect move().bind([:positional, :unpacked]) fails Misfit.unpacks
