// These tests call the real Python, in its sandbox.
import ./plan { Effect }

// Shows the first call's layout, with | between the parts of an argument and ; between arguments.
fn layout(script: Str) -> Text {
  found = Python.outline(script)
  :call(call) = found.uses[0].role else panic("the script starts with a call")
  parts = call.arguments.map(
    part => "{part.lead}|{part.equals}|{found.text[part.value.start..part.value.end]};"
  )
  parts.join("") + call.tail
}

test "a call is split at its own punctuation" {
  expect layout("f()") == ""
  expect layout("(f) ((a), (b) + 1, c = ((')')),)") == "|=|(a);, |=|(b) + 1;, | = |((')'));,"
  expect layout("f('µ',  # (a,\r\n  é=2\r)") == "|=|'µ';,  # (a,\r\n  |=|2;\r"
  expect layout("f(x for x in y)") == "|=|x for x in y;"
}

test "only literals and variables are known to run no code" {
  script = "f(-1, (2, 'a'), 1 / 30, x, x.y, x[0], x + 1, g(), [x], *xs)"
  :call(call) = Python.outline(script).uses[0].role else panic("it's a call")
  expect call.arguments.map(written => written.argument.effect)
    == List.filled(3, Effect.constant) + [Effect.reads_variable] + List.filled(6, Effect.runs_code)
  expect call.arguments[9].argument.passing == :unpacked
}

test "dotted names are found whole, with their lines" {
  uses = Python.outline("a.b.c = 1\nx: t = d[0].e").uses
  expect uses.map(use => "{use.line} {use.root else "?"} {use.attributes.join(".")}")
    == ["1 a b.c", "2 d ", "2 ? e"]
  expect uses[0].role == :assigned and uses[2].role == :reference
}

test "a literal name makes a fetch of the name that it's given to, and no other use" {
  uses = Python.outline("f(a.b, 'c')\ng['m']").uses
  expect uses.map(use => use.root else "?") == ["f", "a", "f", "g", "g"]
  expect uses[2].role
    == :fetch(:attribute(Attribute { owner: 1, root: "a", base: none, attributes: ["b", "c"] }))
  expect uses[3].role is :fetch(:module(modules)) and modules.get("sys.modules") == "m"
}

test "a call is found once, wherever it stands" {
  script = each(
    "@g()\nclass C(g(), metaclass=g()): g()",
    "@g()\nasync def f(a: g() = g(), *b: g(), c=g(), **d: g()) -> g(): await g()",
    "lambda a=g(), *, b=g(): g()",
    "[g() for a in g() if g() for b[g()] in g() if g()]",
    `{g(): g() for a in b}, {g() for a in b}, (g() for a in b)`,
    "(a := g()); b[g()]: g() = g(); g().c += g(); del g().d",
    "g().a.b(*g(), c=g(), **g())(g())",
    "try: g()\nexcept g() as e: g()\nfinally: g()",
    "match g():\n case a if g(): g()",
    `f"{g():{g()}}"`,
  )

  calls = Python.outline(script).uses.filter(use => use.role is :call(_) | :call_in_f_string(_))
  expect calls.count(use => use.root == "g") == script.count("g()")
}

expect Python.outline("(a\n  .b(\n))").uses[0].line == 2

test "a script whose bytes wouldn't survive decoding is refused" {
  // This encoding has two spellings of the same sign, and writes the other.
  expect Python.outline(concat(["# coding: cp932\n# ", [0x87, 0x90]])) fails BadScript {
    message: "it can't be written back unchanged in cp932",
  }
}

test "a script is written back in its own encoding" {
  latin = concat(["# coding: latin-1\nunit = '", [0xb5], "m'\n"])
  script = each(latin, concat(["\u{feff}unit = 'µm'\r\n"]))
  found = Python.outline(script)
  expect found.text.contains("'µm'") and Python.encode(found.text, found.encoding) == script
}

test "what Python can't read is refused" {
  expect Python.outline(
    each("print 'old'", "x = 1\0", "# coding: runes", "# coding: hex\n")
  ) fails BadScript { .. }
  expect Python.outline(concat(["\n\n\nx = '", [0xff], "'"])) fails BadScript { .. }
  expect Python.outline("x = " + "-".repeat(100_000) + "1") fails BadScript { .. }
  expect Python.outline("x = " + "1+".repeat(100_000) + "1") fails BadScript { .. }
  expect Python.encode("f(", "utf-8") fails BadScript { .. }
}

expect Python.outline("x = " + "a+".repeat(1500) + "a").uses.size == 1501
expect Python.outline(`f"{g(1)}"`).uses[0].role is :call_in_f_string(_)

test "a character isn't written as one that reads back as another" {
  // This encoding writes a yen sign as a backslash.
  expect Python.encode("# coding: shift_jis\nf('¥n')", "shift_jis") fails BadScript { .. }
}

test "a string that can be written in an encoding keeps its value" {
  encoding = each("ascii", "latin-1", "cp1252", "shift_jis", "cp932", "euc_jp", "big5", "gbk")
  for code in 0xa0..0x400 {
    arguments = "('{Char.of(u32(code)) else panic("it's no surrogate")}n')"
    script = Python.encode("# coding: {encoding}\nf{arguments}", encoding) catch _ {
      expect encoding is "shift_jis" | "cp932" | "euc_jp"
      continue
    }

    written = Python.outline(script).text.trim_prefix("# coding: {encoding}\nf")
    expect Python.read_arguments(written) == Python.read_arguments(arguments)
  }
}
