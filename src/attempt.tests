import ./library { Library }
import ./report

test "Python has to read just the planned keywords and values" {
  words: List<Text> = ["_", "-1", "gain=", "(1, 2)"]
  expect reads_back(Sketch { source: "((_),  # x, y\r\n -1, gain = (1, 2),)", words })

  source = each(
    "(_ -1, gain=(1, 2))",
    "(_, -1  # x, gain=(1, 2)\n)",
    "(_, -1, gain==(1, 2))",
    "(*_, -1, gain=(1, 2))",
    "(_, -1,, gain=(1, 2))",
    "()(_, -1, gain=(1, 2))",
    "(_, -1, gain, (1, 2))",
  )

  expect not reads_back(Sketch { source, words })
}

// Makes one attempt at an ASCII script that relied on a default which is gone.
fn dropping_default(name: Str, default: Str) -> Outcome {
  index = Index.of(Library.read("m.f({name}={default})", "m.f({name})", ""))
  bytes = concat(["# coding: ascii\nimport m\nm.f()\n"])
  script = Script { name: "a.py", bytes, outline: Python.outline(bytes) }
  var outcome = Outcome {}
  Attempt.of(index, script, :as_written).record(script.name, edit outcome)
  outcome
}

test "every kind of literal reads back" {
  default = each(
    "- 1",
    "1e999",
    "-2j",
    `u"µ'#"`,
    `b'\0'`,
    "()",
    "(1,)",
    `{1: [{2}]}`,
    "(-1) ** (2 + 3)",
    "not None",
  )
  outcome = dropping_default("a", default)
  expect outcome.patches.size == 1 and outcome.for_a_person.is_empty()
}

test "a script whose edit doesn't read back is listed, and gets no patch" {
  Python.read_arguments.answer_next(["a=", "2"])
  outcome = dropping_default("a", "1")
  expect outcome.patches.is_empty() and report.of(outcome).contains("Rewrote 0 calls")
  expect report.of(outcome).starts_with("a.py: not migrated: Python wouldn't read")
}

test "a script whose encoding can't spell a keyword is listed, and gets no patch" {
  outcome = dropping_default("é", "1")
  expect outcome.patches.is_empty() and report.of(outcome).contains("Rewrote 0 calls")
  expect report.of(outcome).starts_with("a.py: not migrated: once rewritten in ascii")
}
