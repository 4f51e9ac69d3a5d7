import ./outcome { Note, Patch }

test "the summary groups the digits of every count" {
  outcome = Outcome {
    scripts_read: 1001,
    patches: List.filled(1000, Patch { script: "a.py", contents: [], calls_rewritten: 52 }),
    for_a_person: List.filled(1200, Note { script: "a.py", line: 1234, message: "why" }),
  }

  expect of(outcome).lines().last_items(2) == [
    "a.py:1234: why",
    "Read 1,001 scripts. Rewrote 52,000 calls in 1,000 patches. Listed 1,200 for a person.",
  ]
}
