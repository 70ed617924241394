// Makes it enough to name a line in one export of a run. The others that have its message are split
// the same way, so that merging finds the same records in each.
import ./exports { Export, Message }
import ./merge_rule
import ./pieces { check_stands_for, stands_for }

// Returns the exports, each split wherever another splits the same message.
pub fn split_alike(take group: List<Export>) -> List<Export> {
  claim all_stand_for(result, old group)
  claim if every export in old group { export.named_lines.size == 0 } { result == old group }

  adapted_to_each_other(group, (export, other) => pieces.split_like(export, other))
}

// Returns those exports, with the same records for pieces that only differ by their language.
pub fn worded_alike(take group: List<Export>) -> List<Export> {
  claim all_stand_for(result, old group)
  claim if every export in old group { export.named_lines.size == 0 } { result == old group }

  adapted_to_each_other(group, (export, other) => Export {
    ..export,
    messages: pieces.swapped_in(export.messages, other),
  })
}

// Adapts each export in turn, to the messages of each other one that has named lines and overlaps
// it.
fn adapted_to_each_other(
  take group: List<Export>,
  adapt: fn(Export, [Message]) -> Export,
) -> List<Export> {
  named = List.filled_by(group.size, at => at).filter(at => not group[at].named_lines.is_empty())
  if named.is_empty() { return group }

  days = group.map(export => Set.of(export.messages.map(message => message.date)))
  for at in 0..group.size {
    sources = named.filter(other => other != at and days[other].has_any(days[at]))
    if sources.is_empty() { continue }
    var export = copy group[at]
    for other in sources { export = adapt(export, group[other].messages) }
    check_stands_for(export, group[at])
    group[at] = export
  }

  group
}

// True if the conversation has the export's messages, or pieces with all of their segments.
pub spec fn has_all(conversation: [Message], export: Export) -> Bool {
  opaque
  any split: Export {
    stands_for(split, export) and any worded: Export {
      stands_for(worded, split) and merge_rule.includes(conversation, worded.messages)
    }
  }
}

spec fn all_stand_for(group: [Export], originals: [Export]) -> Bool {
  group.size == originals.size and every at, export in group { stands_for(export, originals[at]) }
}
