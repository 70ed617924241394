# Notes

There are no open questions. README.md gives the limits of these rules, under "Limits".

## Rules that must always hold
1. Nothing that we wrote is lost or changed, even by splitting: all of an export is in its records,
   once and in order, with every accent, emoji and line break.
2. All the dates of an export are read in one order. If that order can't be told, we are told so,
   and no date is made up.
3. An export that begins in a clock that the command can't read is reported, and never saved under
   a pasted line's name and date.
4. An older message that someone pasted stays inside the message that they pasted it into. Only the
   lines that we name with `--split` are split off, in that export and in others with the same
   message.
5. An export with nothing pasted is split at every header. A message that arrives up to five minutes
   late never turns the messages around it into pasted text, however often someone sent the same
   thing in a minute.
6. Nobody is named as a sender unless the export's header names them. The command never guesses who
   was holding the phone.
7. Running the command again never costs us a message that it had already saved. Adding never
   removes, rewords or reorders a saved record, and adding the same export again changes nothing.
8. Two messages that the exports show to be different are never saved as one, and a rerun never
   replaces one with the other.
9. A message that overlapping exports both have is saved once, in the words of one of them, even if
   one is in French and the other in English.
   - **Exception:** a message with late ones inside it that nobody split is saved once in each
     language, since the late lines' dates are part of its text. Naming them in either export, in a
     rerun, leaves one copy.
10. A message that's all saved in split-off pieces is never saved again whole, and no text is lost
    by leaving it out.
    - **Exception, also to the end of rule 7:** if two exports each split off an alike late message,
      they have one between them, even if it came after different messages. That can part other
      pieces from their message, which is then saved whole after all.
11. A chat's exports, added one at a time in any order with their date orders given, hold the same
    messages, each as often, as one run with all of them.
12. Exports that the phone didn't name after one chat are only put together by `--add-to`.

## Other rules

### Headers
- An export has to be UTF-8. A header is an unindented date with a year, then a time, either in
  brackets or followed by a dash. Digits may be in any script. The first line that looks like a
  header is one.
- The words for the half of the day are AM/PM (with any dots), ص/م, Sub/Ngo, subaka/kikiiɗe, "du
  matin" for AM, and "de l’après-midi" (either apostrophe) and "du soir" for PM.
- A two-digit year is from 1970 to 2069. A year only comes first if it has four digits.
- A line before the first header "begins with a date and a time" if it has, unindented, a real date
  in numbers with a year, and then hours and minutes. Between them there may be punctuation and one
  letter, or one word if a dash or a closing bracket comes later, as in a header.
- A typed list, which stays text, has its last date read in the export's order, unless the calendar
  rules that out for the lines that are written like it. A repeat isn't a return from a list, since
  it may be a quotation.
  - **Exception:** lines that are written like both the export's first and last header-like lines
    are never a typed list. Otherwise weeks of real messages could become text, between a typed date
    that became a header and a past date that's typed or pasted later (rule 5).
- When a typed future date is weighed against a paste, a name that's on no other line counts towards
  the typed date. One is mostly misread if the replies take hours, or if its name is on another line
  too, and it then holds the messages up to that date. A paste from this chat's own days is mostly
  misread if it's long, or if its sender wrote nothing else and nobody replies soon. Its message
  then becomes text of an earlier one, along with those between them.
- A sender is everything before the first ": ", outside a quotation. An iPhone's notice keeps the
  name in its header, which may be the group's.

### Date order
- On its own, an export that runs forward in both orders is undecidable, even if one leaves shorter
  silences.
- The clock style may change within a file. If the date order does, the export is undecidable,
  whatever is saved.
- A line that some date order puts in a typed list doesn't count towards any order, unless it's
  written like the export's first or last header-like line.
- When a given order is checked, "the export's own style" is that of its first header. When adding,
  an export also counts as readable without the option if the saved records show its order.
- "The very same header and text" is byte for byte, including marks and the line endings in a text.
- If an export is in `either order`, a named line such as 13/04 settles it, and one such as 04/05
  makes it undecidable (rule 2). Only giving the order helps then, whatever is saved.
- When adding, a line that's split off never shows the date order, but it can contradict it.

### Conversations
- The phone's names for an export are "WhatsApp Chat with X", "Discussion WhatsApp avec X", "Chat de
  WhatsApp con X", and `_chat.txt` in "WhatsApp Chat - X". Any other file is a conversation of its
  own, and a name that's taken gets -2, -3 and so on.
- If one of a conversation's exports can't be read or decided, its others are still saved. If all
  are refused, nothing is written, and there's no `added` line.
- The exports of a run are merged with each other, and then with any records that they're added to.
  A message in two is kept as it was saved, or else as the export that starts earlier has it. One
  whose sender was renamed between exports appears twice.
- Of the phone's words, those for a file or a GIF have to make up a message's first line. A file's
  name has an extension, such as ".jpg", and a GIF's words have the iPhone's mark.
- A message without seconds stands for any one like it in that minute, but only one. Once it has, in
  merging or in replacing a saved record, it keeps that one's second for later runs.
- Each export's messages keep their order. Where only the time can place them among another
  export's, and the minute is the same, the export that starts earlier, or else ends earlier, is
  first. A late message that was split off is placed by the time of the one that it came after.

### Saving and adding
- A keepsake is made afresh whenever its records are, so edit a copy. A field that someone added to
  a record by hand is dropped then too.
- A keepsake whose records are missing or damaged, or have lost lines, is left alone, unless the run
  would write the very same page. So if a correction that leaves fewer records is interrupted, its
  old keepsake may have to be moved.
- A keepsake's headings, and the reports, are in English.
- `--add` looks for the conversation under the chat's own name, and then under the one with -2 or -3
  that this run would give it. It looks nowhere else, so one that an earlier run saved as Awa-2 may
  need `--add-to Awa-2`.
- The NAME of `--add-to` is spelled just as in `NAME.jsonl`. A keepsake without its records isn't a
  saved conversation.

### Splitting
- If two exports of a run name different lines of one message, it's split at all of them.
- A saved record is only corrected by an export that has the same header and text, apart from line
  endings. Its path and line numbers may differ.
- A message is all there in pieces if its start, and each line in it that looks like a header, is
  alike to one in a record and those split off it, in order and with all its text. The pieces may
  have more. They stand for one message, so if it was sent twice the second is saved whole.
- Records from before `split_off` count as split off if they're more than five minutes older than
  the message that they came straight after, and that isn't a notice.
- An export with nothing new also adds nothing if records in a row spell out one of its messages
  byte for byte, whether or not they were split off (rule 7).
- A named line is inside a saved record if that has it after the same words as the export does, and
  isn't another of the export's messages. An export with nothing new to add isn't refused for that.
