// Finds the changed functions that a script's strings would call, if they were run as code.
import ./imports { Imports }
import ./index { Index }
import ./outline { Outline }

// Returns the changed functions that each of a script's strings may call, in order of mention.
pub fn functions_called(index: Index, script: Outline) -> List<List<Text>> {
  // Nothing says where a string is run, so the imports of every scope count.
  var imported = Imports()
  for scope in script.scopes { imported.add(scope) }

  script.strings.map(string => {
    var functions = List<Text>()
    for name in string.called {
      for path in [name] + imported.expand(name).flat_map(path => index.exports.follow(path)) {
        function = index.library.changed_at(path).first() else continue
        functions.push_unique(function.name)
      }
    }

    functions
  })
}
