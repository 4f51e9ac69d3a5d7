import ./library { Library }
import ./outline { Python }

// Identifies a script's last dotted name. Every function here has changed, apart from home.
fn last_use(script: Str) -> Text {
  before = """
    scope.save(a)
    scope._reset(a)
    scope.stage.move(a)
    scope.Camera.snap(self)
    scope.home()
    """

  index = Index.of(Library.read(before, "scope.home()", ""))
  match each_use(index, Python.outline(script)).last() else panic("the script has a name") {
    :certainly(function) => function.name
    :on_object(method) => "{method.name} of an object"
    :perhaps(functions) => "perhaps {functions[0].name}"
    :container(path) => "holds {path}"
    :unrelated => "unrelated"
  }
}

test "a function is recognized under any import alias" {
  expect last_use(
    each(
      "import scope\nscope.stage.move()",
      "import scope.stage as st\nst.move()",
      "from scope import stage as s\ns.move()",
      "from scope.stage import move as go\ngo()",
      "from scope import *\nstage.move()",
      "from helpers import *\nfrom scope.stage import *\nfrom scope import *\nmove()",
      "import scope\nfrom numpy import *\nscope.stage.move()",
      "try: import scope\nexcept ImportError: scope = None\nscope.stage.move()",
    )
  ) == "scope.stage.move"
}

test "a name that could be something else is in doubt" {
  expect last_use(
    each(
      "try: import scope\nexcept ImportError: import simulator as scope\nscope.save()",
      "from scope import save\nif dry: save = print\nsave()",
      "from scope import save\nfrom numpy import *\nsave()",
      "from numpy import *\nif real: from scope import save\nsave()",
      "import scope\nfrom helpers import *\nscope.save()",
      "import scope\nscope.save = wrapper\nscope.save()",
      "open()\nfrom scope import save as open",
      "keep()\nfrom scope import save as keep",
      "from helpers import save\nsave()",
      "from . import scope\nscope.save()",
      "from scope.stage import *\nsave()",
      "def run(lib): lib.save()",
      "__import__('scope').save()",
    )
  ) == "perhaps scope.save"
}

test "a builtin's name is only the library's after an import that's sure to have run" {
  expect last_use("from scope import save as open\ndef f(): open()") == "scope.save"
  expect last_use("def f():\n from scope import save as open\n open()") == "scope.save"
  expect last_use(
    each(
      "if real: from scope import save as open\nopen()",
      "try: from scope import save as quit\nexcept: pass\nquit()",
      "[open() for _ in 'ab']\nfrom scope import save as open",
      "class C:\n open()\n from scope import save as open",
      "@run_now\ndef f(): open()\nfrom scope import save as open",
    )
  ) == "perhaps scope.save"
}

expect last_use("import scope\nscope.stage = fake\nscope.stage.move()")
  == "perhaps scope.stage.move"

expect last_use("from pylab import *\nscope.save()") == "perhaps scope.save"

test "a bare annotation only hides a name in a function" {
  statement = each("from scope import save", "from scope import *")
  expect last_use("{statement}\nsave: object\nsave()") == "scope.save"
  expect last_use("{statement}\nclass C:\n save: object\n save()") == "scope.save"
  expect last_use("{statement}\ndef f():\n save: object\n save()") == "unrelated"
}

test "a star import isn't sure to bring a private name" {
  expect last_use("from helpers import *\nfrom scope import *\n_reset()") == "perhaps scope._reset"
}

expect last_use("cameras[0].snap") == "perhaps scope.Camera.snap"
expect last_use("import scope\nlib = scope.stage") == "holds scope.stage"
expect last_use("import scope\nif dry: scope = fake\nrun(scope)") == "holds scope"

test "other things of the same name are left alone" {
  expect last_use(
    each(
      "import scope\nscope.home()",
      "import shutil\nshutil.move()",
      "import numpy as np\nnp.save()",
      "from scope import save\ndef f(save): save()",
      "from scope import *\ndef save(): pass\nsave()",
      "def f(options): options.save",
      "def f(self): self.snap = 1",
      "save = 1\nfrom scope import *\ndef save(): pass\nsave()",
      "save = f\nsave()\nsave = 1",
      "from helpers import *\nfor stage in 'ab': print(stage)",
    )
  ) == "unrelated"
}

test "an unchanged function isn't taken for a changed one of the same name" {
  index = Index.of(Library.read("m.f(a)\nm.s.f(a)", "m.f(a)", ""))
  expect each_use(index, Python.outline("import m\nm.f(1)")) == [:unrelated]
}
