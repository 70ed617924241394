# Notes

## Open questions
- SPEC.md shows no export. The command reads the text that WhatsApp's "Export chat" writes on
  Android and iPhone. It has never been tried on the family's own files.
- Is an export undecidable when both date orders run forward, but one leaves shorter silences?
  01/03, 02/03, 03/03 could be three days running, or a tontine's monthly reminder. It is reported
  as undecidable, since a wrong date in a keepsake is worse than a question.
- Should the keepsake's headings and the reports be in French or Wolof? They're in English, like
  SPEC.md.

## Rules that must always hold
1. Nothing that we wrote is lost or changed: every accent, emoji and line break is kept.
2. All the dates of an export are read in one order.
3. If an export's date order can't be told, we are told so, and no date is made up.
4. An older message that someone pasted stays inside the message that they pasted it into, and an
   export with nothing pasted is split at every header.
5. Nobody is named as a sender unless the export's header names them. The command never guesses who
   was holding the phone.
6. Running the command again never costs us a message that it had already saved.

## Other rules

### Headers
- An export has to be UTF-8. A header is an unindented date with a year, then a time, either in
  brackets or followed by a dash. Digits may be in any script.
- The words for the half of the day are AM/PM (with any dots), ص/م, Sub/Ngo and subaka/kikiiɗe.
- A two-digit year is from 1970 to 2069. A year only comes first if it has four digits.
- An export's first line that looks like a header is one.
- A line that's up to five minutes older than the last header is a message that arrived late, unless
  it repeats an earlier line or continues a paste. One that's older still is pasted text, and so are
  messages sent while the phone's clock was set back.
- A notice holds no pasted text, so the header after one may be older by any amount.
- A line dated in the future is text if the chat plainly carries on from before it. A pasted or
  typed line in the export's own style that fits the flow can't be told from a header, and becomes
  one. In a short export, such lines can also tip the date order.
- The clock style may change within a file. If the date order does, the export is undecidable.
- A sender is everything before the first ": ", unless a quotation is open there. An iPhone's notice
  keeps the name in its header, which may be the group's.

### Conversations
- Exports are one conversation if the phone named them after the same chat ("WhatsApp Chat with X",
  "Discussion WhatsApp avec X", "Chat de WhatsApp con X", or `_chat.txt` in "WhatsApp Chat - X"),
  with or without a copy number such as "(1)". So two chats with one name need separate runs and
  folders. Any other file is a conversation of its own, and a name that's taken gets -2, -3 and so on.
- A message in two exports is kept once, as the export that starts earlier has it. A notice in two
  languages, or a message whose sender was renamed between exports, appears twice.
- If one of a conversation's exports can't be read or decided, its others are still saved.

### Saving
- Saved files are only replaced if the new records include all the old ones. To correct a wrong date
  order, remove the conversation's two files first.
- A keepsake is made afresh whenever its records are, so edit a copy. One whose records are missing
  or damaged is left alone.
