// Words the report: a line for each thing that needs a person, and then a summary.
import printf
import ./outcome { Outcome }

pub fn of(outcome: Outcome) -> Text {
  var report = ""
  for note in outcome.for_a_person.sorted_by(note => note.script[..]) {
    place: Text = if note.line is some(line) { "{note.script}:{line}" } else { note.script }
    report.add(printf.replace_control_chars("{place}: {note.message}") + "\n")
  }

  calls = outcome.patches.sum(made => made.calls_rewritten)
  report.add("Read {outcome.scripts_read.with_noun("script", "scripts")}. ")
  report.add("Rewrote {calls.with_noun("call", "calls")} ")
  report.add("in {outcome.patches.size.with_noun("patch", "patches")}. ")
  report + "Listed {outcome.for_a_person.size.with_commas()} for a person.\n"
}
