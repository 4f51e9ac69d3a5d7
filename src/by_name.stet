// Tells whether a use is one of Python's ways to fetch a module or an attribute by its name.
import ./index { Index }
import ./outline { Outline, Use }
import ./readings

// Returns the module with changed functions that a use fetches. `modules` has what each way gives.
pub fn changed_module(index: Index, script: Outline, use: Use, modules: Map<Text, Text>) -> Text? {
  for way, name in modules {
    module = index.changed_container(name) else continue

    possible = readings.of(index, script, use)
    var paths = possible.filter_map(reading => reading.spelling())
    if use.root == "__import__" { paths.push("__import__") }

    // Any module may hand one on, as in os.sys.modules.
    reached = paths.flat_map(path => index.exports.follow(path))
    if reached.any(path => path == way or path.ends_with(".{way}")) { return module }
  }

  none
}

pub fn may_be_getattr(index: Index, script: Outline, use: Use) -> Bool {
  (use.root == "getattr" and readings.may_be_builtin(script, use))
    or readings.of(index, script, use).any(reading => reading.full_name() == "builtins.getattr")
}
