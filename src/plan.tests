import ./signature { Parameter }

// Reads a short form such as "x y=1 / z=Z *rest". A default in capitals isn't a literal.
fn taking(words: Str) -> Signature {
  var made = Signature { parameters: [] }
  for word in words.words() {
    if word == "/" {
      for edit parameter in made.parameters { parameter.kind = :positional_only }
    } else if word.strip_prefix("*") is some(rest) {
      made.var_positional = rest
    } else {
      (name, source) = word.cut('=')
      var parameter = Parameter { name }
      if source is some(text) {
        parameter.default = if text.to_int() is none { :expression(text) } else { :literal(text) }
      }

      made.parameters.push(parameter)
    }
  }

  made
}

// Plans a call of positional arguments, and shows them as $0, $1 and so on.
fn replanned(before: Str, after: Str, effects: [Effect]) -> Text {
  call = effects.map(effect => Argument { passing: :positional, effect })
  planned = plan(Change { before: taking(before), after: taking(after) }, call)
  planned
    .map(argument => {
      value: Text = match argument.value {
        :given(index) => "${index}"
        :default(source) => source
      }

      if argument.passing is :keyword(keyword) { "{keyword}={value}" } else { value }
    })
    .join(" ")
}

test "arguments keep their order, and get keywords from the first that's out of place" {
  expect replanned("a x y", "a y x", [:runs_code, :runs_code, :runs_code]) == "$0 x=$1 y=$2"
}

test "only a changed default that the call relied on is written out" {
  expect replanned("a=1 b=2 c=3 d=4", "d a=5 b=6 c=3", [:constant]) == "a=$0 b=2 d=4"
  expect replanned("a=A", "a=A", []) == ""
  expect replanned("a=A", "a=B", []) fails Refusal.default_is_code("a", "A")
}

test "arguments move to positional-only parameters if nobody could tell" {
  expect replanned("x y", "y x /", [:runs_code, :constant]) == "$1 $0"
  expect replanned("x y", "y / x", [:constant, :runs_code]) == "$1 $0"
  expect replanned("x y", "y x /", [:reads_variable, :reads_variable]) == "$1 $0"

  other: Effect = each(:runs_code, :reads_variable)
  expect replanned("x y", "y x /", [:runs_code, other]) fails Refusal.would_reorder
  expect replanned("x y", "y x /", [other, :runs_code]) fails Refusal.would_reorder
}

test "a skipped position is filled with its default" {
  expect replanned("x *rest", "x mode=7 *rest", [:runs_code, :runs_code]) == "$0 7 $1"
  expect replanned("x y=1", "y=2 x=0 /", [:runs_code]) == "1 $0"
  expect replanned("x", "m=M x=0 /", [:constant]) fails Refusal.default_is_code("m", "M")
}

test "a value is never dropped or made up" {
  expect replanned("x y=1", "x", [:constant]) == "$0"
  expect replanned("x y=1", "x", [:constant, :constant]) fails Refusal.no_place(:named("y"))
  expect replanned("x", "x y", [:constant]) fails Refusal.newly_required("y")
  expect replanned("x", "x y", [:constant, :constant]) fails Refusal.misfit(:too_many)
}
