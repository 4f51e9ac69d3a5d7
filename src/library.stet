// Reads the three files that staff provide: the old signatures, the new ones and the renames.
import unicode
import ./change { Change }
import ./classes { Class, Classes }
import ./declarations { Declarations }
import ./members { Members }
import ./plan { Argument }
import ./rules { as_passed, is_unaffected }
import ./signature { Signature, fits }

// A function of the old library.
pub data Function {
  name: Text,
  before: Signature,
  change: Change?,    // none if the new library lacks it
  is_in_class: Bool,  // A class is known by its constructor's signature.
  gives: Class?,      // its declared result, or else the class that it constructs
}

pub fn Function.is_changed(self) -> Bool {
  // An unchanged function's calls are never looked at, so none of them may need a change.
  claim if not result {
    @change is some(same) and every call: List<Argument> {
      if fits(same.before, as_passed(call)) { is_unaffected(same, call) }
    }
  }

  known = @change else return true
  known.before != known.after or not known.renames.is_empty()
}

pub fn Function.is_method(self) -> Bool { @is_in_class or @may_be_bound() }

// Whether Python may pass the first argument itself, even in a call by the function's full name.
// It does for a class method, and for a method of an object that the library exports.
pub fn Function.may_be_bound(self) -> Bool {
  first = @before.parameters.first() else return false
  first.name == "cls" or (first.name == "self" and not @is_in_class)
}

// Ask `changed_at` about a full name, and `members` about an attribute of an object.
pub data Library {
  // The old signatures by the names that they're listed under, such as scope.stage.move. Each alias
  // has an entry of its own.
  functions: Map<Text, Function>,
  members: Members,
}

// The changed functions that a full name may stand for: the one that's listed under it, and then
// its class's member, which may be listed under another of the class's names.
pub fn Library.changed_at(self, path: Str) -> List<Function> {
  var found = List<Function>()
  if @lists_change(path) { found.push(@functions[path]) }
  if @members.first_change_at(path) is some(member) { found.push_unique(member) }
  found
}

pub fn Library.has_function(self, path: Str) -> Bool {
  @functions.has(path) or @members.has_path(path)
}

// Whether a changed function is listed under just this name.
pub fn Library.lists_change(self, path: Str) -> Bool {
  @functions.get(path) is some(function) and function.is_changed()
}

pub fn last_part(path: Str) -> Str { path.cut_last('.').1 else path }

pub type Input = old_signatures | new_signatures | renames
pub data BadLine { input: Input, line: Int, message: Text }

// `home` is the name that an alias stands for, or else the function's own.
pub data Declared { home: Text, signature: Signature, result: Text? }

pub fn Library.read(old_text: Str, new_text: Str, renames_text: Str) -> Library {
  before = read_signatures(:old_signatures, old_text)
  after = read_signatures(:new_signatures, new_text)
  renames = read_renames(renames_text, before, after)
  classes = Classes.of(before, after)

  var functions = Map<Text, Function>()
  for name, was in before {
    changed = after.get(name).map(now => Change {
      before: was.signature,
      after: now.signature,
      renames: renames.get(was.home) else Map(),
    })

    is_in_class = before.has(name.cut_last('.').0)
    gives = classes.given_by(name, name)
    functions[name] = Function { name, before: was.signature, change: changed, is_in_class, gives }
  }

  Library { functions, members: classes.members(functions) }
}

// The lines that aren't blank or comments, with their numbers.
fn numbered_lines(text: Str) -> List<(Int, Text)> {
  plain = text.trim_prefix("\u{feff}").replace("\r\n", "\n").replace("\r", "\n")
  var lines = List<(Int, Text)>()
  for index, line in plain.lines() {
    if not line.is_blank() and not line.trim().starts_with("#") {
      lines.push((index + 1, line.trim()))
    }
  }

  lines
}

fn read_signatures(input: Input, text: Str) -> Map<Text, Declared> {
  var declared = Map<Text, Declared>()
  for (line, source) in numbered_lines(text) {
    declaration = Declarations.parse(source) catch e {
      fail BadLine { input, line, message: "{e}" }
    }

    name = declaration.name
    if declared.has(name) {
      fail BadLine { input, line, message: "{name} is listed twice" }
    }

    // Scripts don't call these by name, so their calls would be missed without a word.
    if name.contains(".__") and name.ends_with("__") {
      message = "special methods aren't supported; list a constructor as module.Class(parameters)"
      fail BadLine { input, line, message }
    }

    entry: Declared = match declaration.meaning {
      :function(parsed, returned) => Declared { home: name, signature: parsed, result: returned }
      :alias(home) => declared.get(home)
        else fail BadLine { input, line, message: "{home} isn't listed above" }
    }

    declared[name] = entry
  }

  declared
}

data Rename { function: Text, from: Text, to: Text }

// Reads a line such as "scope.acquire: exposure -> exposure_s".
fn parse_rename(line: Str) -> Rename? {
  normalized = unicode.nfkc(line.cut('#').0)  // Python spells every name in this form.
  (function, names) = normalized.cut(':')
  (from, to) = (try names).cut_text("->")
  Rename { function: function.trim(), from: from.trim(), to: (try to).trim() }
}

// Returns each function's renames, under its home name so that its aliases share them.
fn read_renames(
  text: Str,
  before: Map<Text, Declared>,
  after: Map<Text, Declared>,
) -> Map<Text, Map<Text, Text>> {
  var by_function = Map<Text, Map<Text, Text>>()
  for (line, source) in numbered_lines(text) {
    rename = parse_rename(source)
      else fail bad_rename(line, "expected module.function: old_name -> new_name")
    Rename { function, from, to } = rename
    was = before.get(function) else fail bad_rename(line, "{function} has no old signature")
    now = after.get(function) else fail bad_rename(line, "{function} has no new signature")
    if not has_name(was.signature, from) {
      fail bad_rename(line, "the old {function} has no parameter {from}")
    }

    if not has_name(now.signature, to) {
      fail bad_rename(line, "the new {function} has no parameter {to}")
    }

    // Nothing says whether the rename holds for an alias that has become another function.
    for name, other in before {
      if other.home == was.home
          and after.get(name) is some(parted)
          and parted.signature != now.signature {
        advice = "so list them apart in the old signatures too"
        fail bad_rename(line, "{name} no longer has the signature of {function}, {advice}")
      }
    }

    edit renames = by_function.get_or_insert(was.home, Map())
    if renames.has(from) { fail bad_rename(line, "{from} is renamed twice") }
    if renames.any((_, target) => target == to) {
      fail bad_rename(line, "two parameters are renamed to {to}")
    }

    renames[from] = to
  }

  by_function
}

fn has_name(declared: Signature, name: Str) -> Bool {
  declared.parameter(name) is not none
    or declared.var_positional == name
    or declared.var_keyword == name
}

fn bad_rename(line: Int, message: Str) -> BadLine { BadLine { input: :renames, line, message } }
