// Turns plans into text, keeping the script's own spacing, comments and line endings.
import ./outline { Call, Span }
import ./plan { Planned }

// A piece of the script is named and not copied, since it may hold calls with edits of their own.
// Punctuation includes spaces and comments.
type Piece = punctuation(Text) | keyword(Text) | default(Text) | script(Span)

// Replaces a call's parentheses and all between them.
pub type Edit { pub readonly span: Span, pieces: List<Piece> }

// Whether an edit replaces this call's parentheses with the planned keywords and values, in order,
// and otherwise only punctuation.
pub spec fn carries_out(made: Edit, call: Call, planned: [Planned]) -> Bool {
  made.span == call.span and content(made.pieces) == planned_content(call, planned)
}

spec fn content(pieces: [Piece]) -> [Piece] { pieces.filter(piece => piece is not :punctuation(_)) }

spec fn planned_content(call: Call, planned: [Planned]) -> [Piece] {
  planned.flat_map(argument => argument_content(call, argument))
}

spec fn argument_content(call: Call, argument: Planned) -> [Piece] {
  value: [Piece] = match argument.value {
    :default(source) => [:default(source)]
    :given(index) => if call.arguments.get(index) is some(written) {
      [:script(written.value)]
    } else {
      []
    }
  }

  if argument.passing is :keyword(keyword) { [Piece.keyword(keyword)] + value } else { value }
}

pub spec fn has_comment(call: Call) -> Bool {
  call.tail.has('#')
    or any written in call.arguments { written.lead.has('#') or written.equals.has('#') }
}

// Returns none if a comment would be lost, or would end up beside another argument.
pub fn Edit.of(call: Call, planned: [Planned]) -> Edit? {
  claim if result is some(made) { carries_out(made, call, planned) } else { has_comment(call) }

  if disturbs_comment(call, planned) { return none }

  // The defaults after the last of the call's own arguments are laid out with its tail.
  own_count = (planned.find_last_where(argument => argument.value is :given(_)) else -1) + 1
  var pieces: List<Piece> = [:punctuation("(")], leads_used = 0, follows_default = false
  for at, argument in planned[..own_count] {
    invariant content(pieces) == planned_content(call, planned[..at])

    // Commas and line breaks stay where they are, whichever argument comes after them.
    if follows_default {
      pieces.push(:punctuation(", "))
    } else {
      pieces.push(:punctuation(call.arguments[leads_used].lead))
      leads_used += 1
    }

    pieces.append(spelled(call, argument))
    follows_default = argument.value is :default(_)
  }

  pieces.append(tail_with(call, planned[own_count..]))
  pieces.push(:punctuation(")"))
  Edit { span: call.span, pieces }
}

fn disturbs_comment(call: Call, planned: [Planned]) -> Bool {
  var order = List<Int>()
  for argument in planned {
    :given(index) = argument.value else continue
    if argument.passing == :positional and call.arguments[index].equals.has('#') { return true }
    order.push(index)
  }

  is_commented = call.tail.has('#') or call.arguments.any(written => written.lead.has('#'))
  is_commented and not order.is_sorted()
}

fn spelled(call: Call, argument: Planned) -> List<Piece> {
  claim content(result) == argument_content(call, argument)

  match argument.value {
    :default(source) => label(argument, "=") + [Piece.default(source)]
    :given(index) => {
      written = call.arguments[index]
      (open, close) = if written.needs_parentheses { ("(", ")") } else { ("", "") }
      label(argument, written.equals)
        + [Piece.punctuation(open), :script(written.value), :punctuation(close)]
    }
  }
}

fn label(argument: Planned, equals: Str) -> List<Piece> {
  if argument.passing is :keyword(keyword) { [:keyword(keyword), :punctuation(equals)] } else { [] }
}

// Adds arguments at the end. Each gets a line of its own if the last one there has, unless that
// one's comma is down on the line of the closing parenthesis.
fn tail_with(call: Call, added: [Planned]) -> List<Piece> {
  claim content(result) == planned_content(call, added)

  var pieces = List<Piece>()
  if not added.is_empty()
      and last_indent(call) is some(indent)
      and call.tail.find_last('\n') is some(at)
      and not (call.trailing_comma is some(comma) and comma > at) {
    line_break = if call.tail[..at].ends_with("\r") { "\r\n" } else { "\n" }
    if call.trailing_comma is none { pieces.push(:punctuation(",")) }
    pieces.push(:punctuation(call.tail[..at + 1]))
    for argument in added {
      pieces.push(:punctuation(indent))
      pieces.append(spelled(call, argument))
      pieces.push(:punctuation(",{line_break}"))
    }

    pieces.push(:punctuation(call.tail[at + 1..]))
    return pieces
  }

  for index, argument in added {
    if index > 0 or not call.arguments.is_empty() { pieces.push(:punctuation(", ")) }
    pieces.append(spelled(call, argument))
  }

  pieces.push(:punctuation(call.tail))
  pieces
}

// Returns none unless the last argument starts a line.
fn last_indent(call: Call) -> Str? {
  indent = try (try call.arguments.last()).lead.cut_last('\n').1
  if indent.is_blank() { indent } else { none }
}

pub fn apply(text: Str, take edits: List<Edit>) -> Text {
  edits.sort_by(each_edit => each_edit.span.start)
  var edited = ""
  add_span(edit edited, text, edits, Span { start: 0, end: text.size })
  edited
}

// This recurses as deeply as calls nest, which Python's parser limits to 200.
fn add_span(edit edited: Text, text: Str, edits: [Edit], span: Span) {
  var at = span.start
  while edits.get(edits.partition_point(passed => passed.span.start < at)) is some(next)
      and next.span.start < span.end {
    edited.add(text[at..next.span.start])
    for piece in next.pieces {
      match piece {
        :punctuation(added) | :keyword(added) | :default(added) => edited.add(added)
        :script(inner) => add_span(edit edited, text, edits, inner)
      }
    }

    at = next.span.end
  }

  edited.add(text[at..span.end])
}
