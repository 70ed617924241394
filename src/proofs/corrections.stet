part of corrections

spec fn are_named(runs: [Run], export: Export) -> Bool {
  every run in runs {
    every at in run.start + 1..run.end { is_named_at(export, at) }
  }
}

spec fn is_named_at(export: Export, at: Int) -> Bool {
  export.messages.get(at) is some(piece) and export.named_lines.has(piece.line)
}

spec fn may_all_join_on(
  pieces: [Message],
  start: Int,
  end: Int,
  may_join_on: fn(Message) -> Bool,
) -> Bool {
  every at in start + 1..end { pieces.get(at) is some(piece) and may_join_on(piece) }
}
