fn taking(names: [Str]) -> Signature {
  Signature { parameters: names.map(name => Parameter { name }) }
}

test "two parameters can trade names" {
  renames = Map<Text, Text>.of_pairs([("x", "y"), ("y", "x")])
  change = Change { before: taking(["x", "y", "z"]), after: taking(["x", "y", "z"]), renames }
  expect change.new_slot(:named("x")) == :named("y")
  expect change.new_slot(:named("y")) == :named("x")
  expect change.new_slot(:named("z")) == :named("z")
}

test "a parameter whose name another has taken counts as removed" {
  renames = Map<Text, Text>.of_pairs([("x", "y")])
  change = Change { before: taking(["x", "y"]), after: taking(["y"]), renames }
  expect change.new_slot(:named("y")) is none
}

test "extras stay extras, unless a new parameter would catch one" {
  change = Change {
    before: Signature { parameters: [], var_positional: "channels", var_keyword: "tags" },
    after: Signature { ..taking(["gain"]), var_positional: "wells", var_keyword: "tags" },
  }

  expect change.new_slot(:extra_keyword("user")) == :extra_keyword("user")
  expect change.new_slot(:extra_keyword("gain")) is none
  expect change.new_slot(:extra_position(0)) is none

  renamed = Change { ..change, renames: Map.of_pairs([("channels", "wells")]) }
  expect renamed.new_slot(:extra_position(0)) == :extra_position(0)
}

test "a default has changed if it's different or gone" {
  gain = Parameter { name: "gain", default: :literal("1") }
  default: Default? = each(none, :literal("1"), :literal("1.0"))
  change = Change {
    before: Signature { parameters: [gain] },
    after: Signature { parameters: [Parameter { name: "gain", default }] },
  }

  expect (change.changed_default(gain) is none) == (default == :literal("1"))
}
