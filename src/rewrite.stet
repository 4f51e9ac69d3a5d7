// Turns plans into text, keeping the script's own spacing, comments and line endings.
import ./outline { Call, Span }
import ./plan { Planned }

// A piece of the script is named and not copied, since it may hold calls with edits of their own.
type Piece = text(Text) | script(Span)

// Replaces a call's parentheses and all between them.
pub type Edit { pub readonly span: Span, pieces: List<Piece> }

pub spec fn has_comment(call: Call) -> Bool {
  call.tail.has('#')
    or any written in call.arguments { written.lead.has('#') or written.equals.has('#') }
}

// Returns none if a comment would be lost, or would end up beside another argument.
pub fn Edit.of(call: Call, planned: [Planned]) -> Edit? {
  claim if result is some(made) { made.span == call.span } else { has_comment(call) }

  if disturbs_comment(call, planned) { return none }

  // The defaults after the last of the call's own arguments are laid out with its tail.
  own_count = (planned.find_last_where(argument => argument.value is :given(_)) else -1) + 1
  var pieces: List<Piece> = [:text("(")], leads_used = 0, follows_default = false
  for argument in planned[..own_count] {
    // Commas and line breaks stay where they are, whichever argument comes after them.
    if follows_default {
      pieces.push(:text(", "))
    } else {
      pieces.push(:text(call.arguments[leads_used].lead))
      leads_used += 1
    }

    pieces.append(spelled(call, argument))
    follows_default = argument.value is :default(_)
  }

  pieces.append(tail_with(call, planned[own_count..]))
  pieces.push(:text(")"))
  Edit { span: call.span, pieces }
}

fn disturbs_comment(call: Call, planned: [Planned]) -> Bool {
  var order = List<Int>()
  for argument in planned {
    :given(index) = argument.value else continue
    if argument.passing == :positional and call.arguments[index].equals.has('#') { return true }
    order.push(index)
  }

  is_commented = call.tail.has('#') or call.arguments.any(written => written.lead.has('#'))
  is_commented and not order.is_sorted()
}

fn spelled(call: Call, argument: Planned) -> List<Piece> {
  match argument.value {
    :default(source) => [label(argument, "="), :text(source)]
    :given(index) => {
      written = call.arguments[index]
      (open, close) = if written.needs_parentheses { ("(", ")") } else { ("", "") }
      [label(argument, written.equals), :text(open), :script(written.value), :text(close)]
    }
  }
}

fn label(argument: Planned, equals: Str) -> Piece {
  if argument.passing is :keyword(keyword) { :text(keyword + equals) } else { :text("") }
}

// Adds arguments at the end. Each gets a line of its own if the last one there has, unless that
// one's comma is down on the line of the closing parenthesis.
fn tail_with(call: Call, added: [Planned]) -> List<Piece> {
  var pieces = List<Piece>()
  if not added.is_empty()
      and last_indent(call) is some(indent)
      and call.tail.find_last('\n') is some(at)
      and not (call.trailing_comma is some(comma) and comma > at) {
    line_break = if call.tail[..at].ends_with("\r") { "\r\n" } else { "\n" }
    if call.trailing_comma is none { pieces.push(:text(",")) }
    pieces.push(:text(call.tail[..at + 1]))
    for argument in added {
      pieces.push(:text(indent))
      pieces.append(spelled(call, argument))
      pieces.push(:text(",{line_break}"))
    }

    pieces.push(:text(call.tail[at + 1..]))
    return pieces
  }

  for index, argument in added {
    if index > 0 or not call.arguments.is_empty() { pieces.push(:text(", ")) }
    pieces.append(spelled(call, argument))
  }

  pieces.push(:text(call.tail))
  pieces
}

// Returns none unless the last argument starts a line.
fn last_indent(call: Call) -> Str? {
  indent = try (try call.arguments.last()).lead.cut_last('\n').1
  if indent.is_blank() { indent } else { none }
}

pub fn apply(text: Str, take edits: List<Edit>) -> Text {
  edits.sort_by(each_edit => each_edit.span.start)
  var edited = ""
  add_span(edit edited, text, edits, Span { start: 0, end: text.size })
  edited
}

// This recurses as deeply as calls nest, which Python's parser limits to 200.
fn add_span(edit edited: Text, text: Str, edits: [Edit], span: Span) {
  var at = span.start
  while edits.get(edits.partition_point(passed => passed.span.start < at)) is some(next)
      and next.span.start < span.end {
    edited.add(text[at..next.span.start])
    for piece in next.pieces {
      match piece {
        :text(added) => edited.add(added)
        :script(inner) => add_span(edit edited, text, edits, inner)
      }
    }

    at = next.span.end
  }

  edited.add(text[at..span.end])
}
