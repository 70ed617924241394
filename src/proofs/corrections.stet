part of corrections

spec fn are_named(spellings: [Spelling], export: Export) -> Bool {
  every spelling in spellings {
    every at in spelling.start + 1..spelling.end { is_named_at(export, at) }
  }
}

spec fn is_named_at(export: Export, at: Int) -> Bool {
  export.messages.get(at) is some(piece) and export.named_lines.has(piece.line)
}
