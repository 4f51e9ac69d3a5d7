import ./outline { Python }

fn followed(path: Str, files: [(Str, Str)]) -> List<Text> {
  var exports = Exports()
  for (file, script) in files { exports.add(file, Python.outline(script).scopes[0]) }
  exports.follow(path)
}

test "a name is followed through the researchers' modules" {
  files = [
    ("ann/lab/__init__.py", "from .tools import *"),
    ("ann/lab/tools.py", "import scope as s\nfrom scope import move as go"),
  ]

  expect followed(each(".lab.go", "lab.s.move", "ann.lab.tools.go"), files).has("scope.move")
  expect not followed(each("lab.move", "other.tools.go", "go"), files).has("scope.move")
}

test "following a name ends, even if its imports go in a circle" {
  files = [("a.py", "from b.y import x"), ("b.py", "from a.x import y")]
  expect followed("a.x", files) == ["a.x", "b.y.x", "a.x.y.x"]
}
