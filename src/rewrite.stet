// Turns plans into text, keeping the script's own spacing, comments and line endings.
part proofs/rewrite

import ./outline { Call, Span }
import ./plan { Planned }

// A piece of the script is named and not copied, since it may hold calls with edits of their own.
// Punctuation includes spaces and comments.
type Piece = punctuation(Text) | keyword(Text) | default(Text) | script(Span)

// Replaces a call's parentheses and all between them.
pub type Edit { pub readonly span: Span, pieces: List<Piece> }
  claim @span.start < @span.end
  claim every piece in @pieces { is_inside(piece, @span) }

// Whether an edit replaces this call's parentheses with the planned keywords and values, in order,
// and otherwise only punctuation.
pub spec fn carries_out(made: Edit, call: Call, planned: [Planned]) -> Bool {
  made.span == call.span and content(made.pieces) == planned_content(call, planned)
}

spec fn content(pieces: [Piece]) -> [Piece] { pieces.filter(piece => piece is not :punctuation(_)) }

spec fn planned_content(call: Call, planned: [Planned]) -> [Piece] {
  planned.flat_map(argument => argument_content(call, argument))
}

spec fn argument_content(call: Call, argument: Planned) -> [Piece] {
  value: [Piece] = match argument.value {
    :default(source) => [:default(source)]
    :given(index) => if call.arguments.get(index) is some(written) {
      [:script(written.value)]
    } else {
      []
    }
  }

  if argument.passing is :keyword(keyword) { [Piece.keyword(keyword)] + value } else { value }
}

pub spec fn has_comment(call: Call) -> Bool {
  call.tail.has('#')
    or any written in call.arguments { written.lead.has('#') or written.equals.has('#') }
}

pub fn is_commented(call: Call) -> Bool {
  claim result == has_comment(call)

  call.tail.has('#')
    or call.arguments.any(written => written.lead.has('#') or written.equals.has('#'))
}

// Returns none if a comment would be lost, or would end up beside another argument.
pub fn Edit.of(call: Call, planned: [Planned]) -> Edit? {
  claim if result is some(made) { carries_out(made, call, planned) } else { has_comment(call) }

  if disturbs_comment(call, planned) { return none }

  before_tail = count_before_tail(planned)
  var pieces: List<Piece> = [:punctuation("(")], leads_used = 0, shares_lead = false
  for at, argument in planned[..before_tail] {
    invariant content(pieces) == planned_content(call, planned[..at])

    // Commas and line breaks stay where they are, whichever argument comes after them.
    if shares_lead {
      pieces.push(:punctuation(", "))
    } else {
      pieces.push(:punctuation(call.arguments[leads_used].lead))
      leads_used += 1
    }

    pieces.append(spelled(call, argument))
    shares_lead = argument.value is :default(_) and argument.passing == :positional
  }

  pieces.append(tail_with(call, planned[before_tail..]))
  pieces.push(:punctuation(")"))
  Edit { span: call.span, pieces }
}

// The places that are added after the last of the call's own are laid out with its tail. A default
// with a keyword always adds its place there, so the layout is the same in any order of keywords.
fn count_before_tail(planned: [Planned]) -> Size {
  others =
    planned.filter(argument => argument.value is :given(_) or argument.passing == :positional)
  (others.find_last_where(argument => argument.value is :given(_)) else -1) + 1
}

fn disturbs_comment(call: Call, planned: [Planned]) -> Bool {
  var order = List<Int>()
  for argument in planned {
    :given(index) = argument.value else continue
    if argument.passing == :positional and call.arguments[index].equals.has('#') { return true }
    order.push(index)
  }

  has_comment_between = call.tail.has('#') or call.arguments.any(written => written.lead.has('#'))
  has_comment_between and not order.is_sorted()
}

fn spelled(call: Call, argument: Planned) -> List<Piece> {
  claim content(result) == argument_content(call, argument)
  claim every piece in result { is_inside(piece, call.span) }

  match argument.value {
    :default(source) => label(argument, "=") + [Piece.default(source)]
    :given(index) => {
      written = call.arguments[index]
      (open, close) = if written.needs_parentheses { ("(", ")") } else { ("", "") }
      label(argument, written.equals)
        + [Piece.punctuation(open), :script(written.value), :punctuation(close)]
    }
  }
}

fn label(argument: Planned, equals: Str) -> List<Piece> {
  if argument.passing is :keyword(keyword) { [:keyword(keyword), :punctuation(equals)] } else { [] }
}

// Adds arguments at the end. Each gets a line of its own if the last one there has, unless that
// one's comma is down on the line of the closing parenthesis.
fn tail_with(call: Call, added: [Planned]) -> List<Piece> {
  claim content(result) == planned_content(call, added)
  claim every piece in result { is_inside(piece, call.span) }

  var pieces = List<Piece>()
  if not added.is_empty()
      and last_indent(call) is some(indent)
      and call.tail.find_last('\n') is some(at)
      and not (call.trailing_comma is some(comma) and comma > at) {
    line_break = if call.tail[..at].ends_with("\r") { "\r\n" } else { "\n" }
    if call.trailing_comma is none { pieces.push(:punctuation(",")) }
    pieces.push(:punctuation(call.tail[..at + 1]))
    for argument in added {
      pieces.push(:punctuation(indent))
      pieces.append(spelled(call, argument))
      pieces.push(:punctuation(",{line_break}"))
    }

    pieces.push(:punctuation(call.tail[at + 1..]))
    return pieces
  }

  for index, argument in added {
    if index > 0 or not call.arguments.is_empty() { pieces.push(:punctuation(", ")) }
    pieces.append(spelled(call, argument))
  }

  pieces.push(:punctuation(call.tail))
  pieces
}

// Returns none unless the last argument starts a line.
fn last_indent(call: Call) -> Str? {
  indent = try (try call.arguments.last()).lead.cut_last('\n').1
  if indent.is_blank() { indent } else { none }
}

// An edit's text, with _ for each piece of the script, and the keywords and values that Python
// should find there. Most of a script's edits have the same few sketches.
pub data Sketch { source: Text = "", words: List<Text> = [] }

pub fn Edit.sketch(self) -> Sketch {
  var sketch = Sketch {}
  for piece in @pieces {
    shown: Str = match piece {
      :punctuation(added) | :keyword(added) | :default(added) => added
      :script(_) => "_"
    }

    sketch.source.add(shown)
    match piece {
      :punctuation(_) => {}
      :keyword(_) => sketch.words.push("{shown}=")
      :default(_) | :script(_) => sketch.words.push(shown)
    }
  }

  sketch
}

// What a stretch of the script becomes, given the edits in the order that they start.
spec fn with_edits(text: [u8], edits: [Edit], start: Int, end: Int) -> [u8] {
  decreases (max(text.size - start, 0), 1, 0)

  if not 0 <= start <= end <= text.size { return [] }
  next = edits.first_where(made => start <= made.span.start < end) else return text[start..end]
  text[start..next.span.start]
    + replacement(text, edits, next, next.pieces.size)
    + with_edits(text, edits, next.span.end, end)
}

// The text of an edit's first `count` pieces.
spec fn replacement(text: [u8], edits: [Edit], made: Edit, count: Int) -> [u8] {
  decreases (max(text.size - made.span.start, 0), 0, count)

  if made.span.start >= text.size { return [] }
  last = made.pieces.get(count - 1) else return []
  replacement(text, edits, made, count - 1) + match last {
    :punctuation(added) | :keyword(added) | :default(added) => added.bytes
    :script(inner) => with_edits(text, edits, inner.start, inner.end)
  }
}

fn in_order(edits: [Edit]) -> List<Edit> { edits.sorted_by(made => made.span.start) }

pub fn apply(text: Str, edits: [Edit]) -> Text {
  claim result.bytes == with_edits(text, in_order(edits), 0, text.size)

  // **The rest stays.** A stretch that no edit overlaps is copied byte for byte, between what comes
  // of the text before it and after it.
  claim every kept: Span {
    if kept.end <= text.size
        and every made in edits { made.span.end <= kept.start or kept.end <= made.span.start } {
      result.bytes
        == with_edits(text, in_order(edits), 0, kept.start)
          + text.bytes[kept.start..kept.end]
          + with_edits(text, in_order(edits), kept.end, text.size)
    }
  } by {
    splits(text, in_order(edits), 0, kept.start, text.size)
    splits(text, in_order(edits), kept.start, kept.end, text.size)
  }

  var edited = ""
  add_span(edit edited, text, in_order(edits), Span { start: 0, end: text.size })
  edited
}

// **No edit is skipped.** Each outermost edit in a stretch takes the place of its span. The stretch
// may be the whole script, or an argument of another edit.
pub proof fn edit_takes_its_place(text: Str, edits: [Edit], within: Span, at: Size) {
  require is_in_order(edits), at < edits.size
  require within.start <= edits[at].span.start, edits[at].span.end <= within.end <= text.size
  require every other in edits[..at] {
    other.span.start < within.start or other.span.end <= edits[at].span.start
  }

  claim with_edits(text, edits, within.start, within.end)
    == with_edits(text, edits, within.start, edits[at].span.start)
      + replacement(text, edits, edits[at], edits[at].pieces.size)
      + with_edits(text, edits, edits[at].span.end, within.end)

  splits(text, edits, within.start, edits[at].span.start, within.end)
}

// This recurses as deeply as calls nest, which Python's parser limits to 200.
fn add_span(edit edited: Text, text: Str, edits: [Edit], span: Span) {
  require span.end <= text.size
  proved require is_in_order(edits)
  claim edited.bytes == (old edited).bytes + with_edits(text, edits, span.start, span.end)

  var at = span.start
  while first_edit_in(edits, at, span.end) is some(next) {
    invariant edited.bytes + with_edits(text, edits, at, span.end)
      == (old edited).bytes + with_edits(text, edits, span.start, span.end)

    edited.add(text[at..next.span.start])
    add_replacement(edit edited, text, edits, next)
    at = next.span.end
  }

  edited.add(text[at..span.end])
}

fn add_replacement(edit edited: Text, text: Str, edits: [Edit], made: Edit) {
  require made.span.end <= text.size
  proved require is_in_order(edits)
  claim edited.bytes == (old edited).bytes + replacement(text, edits, made, made.pieces.size)

  for piece in made.pieces {
    match piece {
      :punctuation(added) | :keyword(added) | :default(added) => edited.add(added)
      :script(inner) => add_span(edit edited, text, edits, inner)
    }
  }
}

fn first_edit_in(edits: [Edit], start: Size, end: Size) -> read Edit? {
  proved require is_in_order(edits)
  claim result == edits.first_where(made => start <= made.span.start < end)

  next = try edits.get(edits.partition_point(passed => passed.span.start < start))
  if next.span.start < end { next } else { none }
}
