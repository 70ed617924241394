# chatkeep

Reads the WhatsApp exports of a shared phone, whatever language it was in. For each export it works
out the date order, and which lines are real headers and not pasted older messages. For each
conversation it saves uniform records (`NAME.jsonl`) and a keepsake to open in a browser or print
(`NAME.html`).

## Running it

    stet build
    tmp/main --out tmp/keepsakes examples/*.txt

The two exports of Famille Diop, one in French and one in English, become one conversation. Tonton's
could be from 3 April or 4 March, so it's reported and not saved. If you know which, say so:

    tmp/main --out tmp/keepsakes examples/*.txt --day-first examples/*Tonton.txt

`--month-first` and `--year-first` work the same way, each for one export. The command exits with 0
if everything was saved, 1 if an export or a conversation was left unsaved, and 2 for a wrong option
or a file that couldn't be read or written.

## Which lines are headers

Where nothing is pasted, a line in the export's own style that looks like a header is one if it's
either:

- no older than the header before it, even if it repeats an earlier line; or
- up to five minutes older, and repeats no earlier line.

That also holds when something is pasted elsewhere in the export. Three things stay as text: pastes,
a repeat that's older than the header before it, and a typed future date from which the chat goes
back by more than five minutes.

An export doesn't mark what was pasted, so the rule has limits:

- A pasted or typed line that fits the rule gets a record of its own. So does a typed future date
  that the chat never goes back from, unless it quotes one that was kept as text.
- A photo that arrives late stays text if its sender already has one with that time, since it's an
  older repeat. A message that's more than five minutes late stays text too, as do those sent while
  the phone's clock was set back. The five minutes are counted without seconds, but a repeat is
  older even by a second.
- A late message can be taken for more of a paste, if it comes straight after one from the last few
  hours of another chat, or after a message whose text begins with a pasted header.
- When the time goes back by more than five minutes, either a future date was typed or an older
  message was pasted. The likelier reading wins, and it can be the wrong one. The same goes for a
  line in another style.
- A notice holds no pasted text, so the line after one can be a header however old it is, and even
  if it's a repeat.

The report gives the lines that were kept as pasted text. Look at them if there are more than you
expect.

## Redoing a conversation

If a saved conversation has real messages inside someone else's, or the wrong date order, running
the command again won't replace it. The corrected records differ from the saved ones, so it says
that the saved file has records "that these exports lack". To redo it:

1. Move both `NAME.jsonl` and `NAME.html` out of the folder, or give a new folder with `--out`.
2. Run the command again with all of that conversation's exports. Each saved record's `export`
   says which one it came from.
3. Keep the old files until you've checked the new ones. If an export is gone, keep them for good,
   since they may be the only copy of its messages.

## Records

Each line of `NAME.jsonl` is one JSON object.

| Field | What it holds |
|-|-|
| `date`, `time` | `2024-03-11` and `19:10:00`, by the phone's clock. Null for a preamble |
| `kind` | `message`, `media` (a placeholder), `notice`, or `preamble` (text before the first header) |
| `sender` | The name in the header, or null if it has none |
| `text` | The text, exactly as exported |
| `export`, `line` | Where it came from |
| `pasted_lines` | The export's lines in this text that look like headers |
| `header`, `ending` | What the export has before and after the text |

## What's proved

- Every byte of an export that's read is in the header, text or ending of one of its records, in
  order, and a record's JSON reads back as that record.
- Every date in an export's records is its header's, read in the one order of the whole export.
- The command only picks an order if each other order gives the same headers and dates, or finds
  fewer headers, not counting repeated lines.
- When exports are compared, a message only counts as already there if the same one is.
- A conversation's files aren't written until the check for lost messages has passed.

## What's only tested

- Recognizing timestamps, senders and notices, where a header ends, and that no sender is made up.
- Which lines are headers, and that the order picked is the true one. Generated chats in six phone
  styles, with pastes, quotations, repeats and late messages, are compared with what was said.
- What makes two messages the same: their date, minute, kind, sender and text, or for media their
  caption.
- Merging a chat's exports, the check for lost messages itself, and the keepsake's contents.
- Saves that are interrupted, two runs at once, and exports of 100,000 messages.
