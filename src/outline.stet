// What Python's ast module finds in a script. outline.py answers the port, and never runs a script.
import glue
import ./plan { Argument }
import ./scopes { Alias, Scope }

// Byte offsets into an outline's text.
pub data Span { start: Size, end: Size } where start <= end

// An argument as it's laid out in the script.
pub data Written {
  argument: Argument,
  lead: Text,               // the comma, spaces and comments before it
  equals: Text,             // what separates its keyword from its value, or would if it had one
  value: Span,              // with any parentheses around it
  needs_parentheses: Bool,  // a bare generator or `:=`, which can't follow a keyword
}

pub data Call {
  span: Span,  // the parentheses, and all between them
  arguments: List<Written>,
  tail: Text,             // what's between the last argument and the closing parenthesis
  trailing_comma: Size?,  // its offset in the tail
}
  where arguments.all(written => span.start < written.value.start and written.value.end < span.end),
    span.start < span.end

// What a literal name would fetch. by_name.stet decides whether it does.
pub type Fetch =
  | module(Map<Text, Text>)  // as in `f("scope")`: what each way, such as __import__, would give
  | attribute(Attribute)     // as in `f(cam, "snap")`: what getattr would give

// `owner` is the use that gives the object. The rest spells the attribute as a Use would.
pub data Attribute { owner: Size?, root: Text?, base: Size?, attributes: List<Text> }

pub type Role =
  | call(Call)
  | call_in_f_string(List<Argument>)  // Python before 3.12 can't say reliably where it is.
  | reference                         // read without being called
  | assigned                          // an attribute that's set or deleted

  // A name that's called or subscripted with a literal name has this use besides its ordinary one.
  | fetch(Fetch)

// A dotted name such as scope.stage.move. It has no root if it starts with another kind of
// expression, as `stages[0].move` does.
pub data Use {
  root: Text?,
  base: Size?,  // the use that gives that expression's value, such as the call in `open().snap`
  attributes: List<Text>,
  role: Role,
  scope: Size,

  // Where the name ends, or for a fetch of an attribute, where the literal does.
  line: Int,
  end: Size,
}

pub fn Use.is_call(self) -> Bool { @role is :call(_) | :call_in_f_string(_) }

pub fn Use.fetched_attribute(self) -> Use? {
  :fetch(:attribute(attribute)) = @role else return none
  attribute.as_reference(self)
}

// For getattr(cam, "snap"), returns the cam.snap that could stand in its place.
pub fn Attribute.as_reference(self, fetch: Use) -> Use {
  Use { scope, line, end, .. } = fetch
  Use { root: @root, base: @base, attributes: @attributes, role: :reference, scope, line, end }
}

pub type Assigned = python_none | of_use(Size) | other

// `target` is the use that names the attribute.
pub data AttributeAssignment { target: Size, value: Assigned }

// A string that has dotted names directly followed by a parenthesis, and where it starts.
pub data Quoted { called: List<Text>, line: Int, start: Size }

pub data Outline {
  text: Text,  // the script, decoded, with its own line endings
  encoding: Text,
  scopes: List<Scope>,
  uses: List<Use>,  // in the order they're written
  attribute_assignments: List<AttributeAssignment>,
  strings: List<Quoted>,
}

pub fn Outline.aliases(self) -> List<Alias> { @scopes.flat_map(scope => scope.aliases()) }

pub data BadScript { message: Text }

pub BadScript is Shown {
  fn text(self) -> Text { @message }
}

// Any other exception is a LibraryError, so that it costs one script and not the whole run.
pub port Python {
  outline(script: [u8]) readonly -> Outline fails BadScript | glue.LibraryError

  // Returns the keywords and values in a call's parentheses, so ["a", "k=", "1"] for "(a, k=1)".
  read_arguments(parentheses: Str) readonly -> List<Text> fails BadScript | glue.LibraryError

  // Turns an edited text back into a script's bytes, if it's still valid Python.
  encode(text: Str, encoding: Str) readonly -> List<u8> fails BadScript | glue.LibraryError
}
