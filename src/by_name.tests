import ./identify
import ./library { Library }
import ./outline { Python }
import ./sample_library { devices_and_wheels }

// Returns the modules with changed functions that a script fetches by name.
fn fetched_by(script: Str) -> List<Text> {
  before = "scope.stage.move(a)\nscope.stage = scope.stage.move\nscope.save(a)\nscope.units.um()"
  index = Index.of(Library.read(before, "scope.units.um()", ""))
  identify.each_use(index, Python.outline("import importlib, sys\n{script}"))
    .filter_map(identity => if identity is :container(path) { some(path) } else { none })
}

test "a fetch is known by the module that Python would give" {
  expect fetched_by(
    each(
      "__import__('scope.stage')",
      "__import__('scope.units', fromlist=[*names])",
      "importlib.import_module(f'scope')",
      "x: sys.modules['scope'].Camera",
      `f"{sys.modules['scope']}"`,
    )
  ) == ["scope"]
  expect fetched_by(
    each("importlib.import_module('.stage', 'scope')", "__import__('scope.stage', fromlist=['a'])")
  ) == ["scope.stage"]
}

test "what only looks like a fetch of the library is left alone" {
  script = each(
    "importlib.import_module('scope' + part)",
    "importlib.import_module('.scope', __package__)",
    "importlib.import_module('telescope'), sys.modules['lab.scope'], sys.modules['stage']",
    "importlib.import_module('scope.units'), sys.modules['scope.save']",
    "sys.modules['scope'] = fake\ndel sys.modules['scope']",
    "import config\nconfig.modules['scope'], config.import_module('scope')",
    "def f(sys, import_module): sys.modules['scope'], import_module('scope')",
    `print('scope'), sys.modules['\ud800'], importlib.import_module('...a', 'scope')`,
  )

  expect fetched_by(script).is_empty()
}

fn messages(script: Str) -> List<Text> {
  sample = devices_and_wheels.plus("scope.W = scope.Wheel", "scope.W = scope.FastWheel")
  migration = sample.migrated(script)
  migration.findings.map(finding => "{finding.line}: {finding.name}: {finding.reason.message()}")
}

test "getattr with a method's literal name is listed just as the uncalled method is" {
  start = "import builtins, numpy\nfrom builtins import getattr as get\nfrom a import b\ns = scope.Stage(0)"
  owner = each(
    "s",
    "(t := s)",
    "scope.Camera(0, 1)",
    "scope.Focus(0)",
    "scope.W()",
    "b",
    "c[0].d",
    "numpy",
  )
  form = each("getattr(@)", "getattr(@, None)(1, 2)", "builtins.getattr(@)", `f"{get(@)}"`)
  names = ["move", "snap", "cool", "turn", "close"]
  by_name = names.map(name => "\n" + form.replace("@", "{owner}, '{name}'")).join("")
  expect messages(start + by_name)
    == messages(start + names.map(name => "\n{owner}.{name}").join(""))
}
