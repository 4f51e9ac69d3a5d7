// What the path of a file below the scripts' folder says about it.

pub fn base_name(path: Str) -> Str { path.cut_last('/').1 else path }

pub fn extension(path: Str) -> Text { (base_name(path).cut_last('.').1 else "").lower_ascii() }

// For lab/helpers.py or lab/helpers/__init__.py, returns lab/helpers.
pub fn module_path(file: Str) -> Str? {
  file.strip_suffix("/__init__.py") else file.strip_suffix(".py")
}

// Returns none for a file that can't be imported.
pub fn module_name(file: Str) -> Str? {
  name = base_name(try module_path(file))
  if name.has('.') { none } else { name }
}

expect module_name(each("v1.2/scope.py", "scope/__init__.py")) == "scope"
expect module_name(each("scope.move.py", "scope.pyw", "scope")) is none
