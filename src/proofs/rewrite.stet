// Why applying edits leaves the rest of a script alone.
part of rewrite

spec fn is_inside(piece: Piece, span: Span) -> Bool {
  if piece is :script(inner) { span.start < inner.start and inner.end < span.end } else { true }
}

spec fn is_in_order(edits: [Edit]) -> Bool {
  every later in 0..edits.size {
    every earlier in 0..later { edits[earlier].span.start <= edits[later].span.start }
  }
}

// A stretch can be edited in two halves, unless an edit that starts in the first reaches the
// second.
proof fn splits(text: [u8], edits: [Edit], start: Int, middle: Int, end: Int) {
  require is_in_order(edits), 0 <= start <= middle <= end <= text.size
  require every made in edits {
    if start <= made.span.start < middle { made.span.end <= middle }
  }

  claim with_edits(text, edits, start, end)
    == with_edits(text, edits, start, middle) + with_edits(text, edits, middle, end)
  decreases middle - start

  if edits.first_where(made => start <= made.span.start < middle) is some(next) {
    splits(text, edits, next.span.end, middle, end)
  }
}
