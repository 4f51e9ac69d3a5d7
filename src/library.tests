// These tests call the real Python, in its sandbox.
import ./signature { Parameter }

fn function(read_in: Library, name: Str) -> Function {
  read_in.functions.get(name) else panic("it's listed")
}

test "a signature is read with every kind of parameter" {
  line = `scope.f(a, b: int = 0x10, /, c=Mode.FAST, *rest, d, e="#", **tags) -> None  # a comment`
  expect function(Library.read("\u{feff}# Version 1\r\n\r\n{line}\r\n", "", ""), "scope.f").before
    == Signature {
      parameters: [
        Parameter { name: "a", kind: :positional_only },
        Parameter { name: "b", kind: :positional_only, default: :literal("16") },
        Parameter { name: "c", default: :expression("Mode.FAST") },
        Parameter { name: "d", kind: :keyword_only },
        Parameter { name: "e", kind: :keyword_only, default: :literal("'#'") },
      ],
      var_positional: "rest",
      var_keyword: "tags",
    }
}

test "a default's spelling isn't a change, but its type is" {
  expect not function(Library.read("m.f(a=1.0)", "m.f(a = 1.00)", ""), "m.f").is_changed()
  expect function(Library.read("m.f(a=1)", each("m.f(a=1.0)", "m.f(a=True)", ""), ""), "m.f")
    .is_changed()
}

test "an alias shares its function's signature and renames" {
  read_in = Library.read(
    "m.s.f(x)\nm.g = m.s.f",
    "m.s.f(x_\u{b5}m)\nm.g = m.s.f",
    "m.s.f: x -> x_\u{b5}m  # units",
  )
  expect function(read_in, "m.g").change?.new_slot(:named("x")) == :named("x_\u{3bc}m")
}

fn complaint(old_text: Str, renames: Str) -> Text {
  _ = Library.read(old_text, "m.f(c, d)", renames) catch e { return "{e.line}: {e.message}" }
  "accepted"
}

test "a mistake in the signatures is refused" {
  expect complaint("\ndef f(a)", "").starts_with("2: expected module.function(parameters)")
  expect complaint(each("m.f(a", "m.f(a, a)", "m.f(a=1, b)", "m.f(\0)"), "")
    .starts_with("1: the signature isn't valid Python")
  expect complaint("m.f(a=...)", "").starts_with("1: a default of ...")
  expect complaint("m.C.__init__(self)", "").starts_with("1: special methods")
  expect complaint("m.f()\nm.f(a)", "") == "2: m.f is listed twice"
  expect complaint("m.g = m.f", "") == "1: m.f isn't listed above"
}

test "a mistake in the renames is refused" {
  listed = "m.f(a, b)\nm.gone(a)"
  expect complaint(listed, "m.f a c") == "1: expected module.function: old_name -> new_name"
  expect complaint(listed, "m.g: a -> c") == "1: m.g has no old signature"
  expect complaint(listed, "m.gone: a -> c") == "1: m.gone has no new signature"
  expect complaint(listed, "m.f: c -> d") == "1: the old m.f has no parameter c"
  expect complaint(listed, "m.f: a -> b") == "1: the new m.f has no parameter b"
  expect complaint(listed, "m.f: a -> c\nm.f: a -> d") == "2: a is renamed twice"
  expect complaint(listed, "m.f: a -> c\nm.f: b -> c") == "2: two parameters are renamed to c"
}

test "a line may end in a lone CR" {
  read_in = Library.read("m.f(a)  # first\rm.g(a)", "m.g(b)", "# renames\rm.g: a -> b\r")
  expect read_in.functions.get("m.g")?.change?.new_slot(:named("a")) == :named("b")
}

test "line endings and comments make no difference" {
  ending = each("\n", "\r\n", "\r")
  between = each("", "  # a comment", "{ending}# a comment", ending) + ending
  before = "m.f(a)\nm.g(a)\nm.h = m.g\n"
  after = before.replace("a", "b")
  renames = "m.f: a -> b\nm.g: a -> b\n"
  expect Library.read(
    before.replace("\n", between),
    after.replace("\n", between),
    renames.replace("\n", between),
  ) == Library.read(before, after, renames)
}

test "a rename isn't forced on an alias that now has a signature of its own" {
  expect Library.read("m.f(x=1)\nm.g = m.f", "m.f(u=1)\nm.g(x=2)", "m.f: x -> u") fails BadLine {
    input: :renames,
    line: 1,
    message: "m.g no longer has the signature of m.f, so list them apart in the old signatures too",
  }
}

test "each rename that a function gets names a parameter of both its signatures" {
  g_before = each("m.g = m.f", "m.g(a, b)", "m.g(c)")
  g_after = each("m.g = m.f", "m.g(a, b)", "m.g(b, c)", "m.g(c, b)", "")
  renames = each("m.f: a -> c", "m.g: a -> c", "m.f: a -> b\nm.f: b -> c")
  read_in = Library.read("m.f(a, b)\n{g_before}", "m.f(b, c)\n{g_after}", renames) catch _ {
    has_parted = g_before == "m.g = m.f" and g_after is "m.g(a, b)" | "m.g(c, b)"
    expect has_parted or renames.starts_with("m.g")
    return
  }

  for _, listed in read_in.functions {
    known = listed.change else continue
    expect known.renames.all(
      (from, to) => known.before.parameter(from) is not none
        and known.after.parameter(to) is not none
    )
  }
}

test "a default that Python can't print is refused" {
  default = each("0x" + "f".repeat(5000), "1+".repeat(600) + "1")
  expect Library.read("m.f(a={default})", "", "") fails BadLine { line: 1, .. }
}
