# Notes

## Open questions
1. Can lines be a typed list if the export begins and ends in their way of writing? Today they
   can't. The ticket's rule would otherwise turn weeks of real messages into text, between a typed
   date that became a header and a past date that's typed or pasted later (rule 4).
2. Should a message with late ones inside it be saved once across languages, if nobody split it?
   Today it's saved in each language, despite rule 9, since the late lines' dates are part of its
   text. Naming them in either export, in a rerun, leaves one copy.
3. Should alike late messages count as two if they came after different messages? Today two exports
   that each split one off have one between them, by rule 9. That can part other pieces from their
   message, so that it's saved whole after all, despite rules 11 and 16. README.md gives the limit.

## Rules that must always hold
1. Nothing that we wrote is lost or changed: every accent, emoji and line break is kept.
2. All the dates of an export are read in one order.
3. If an export's date order can't be told, we are told so, and no date is made up.
4. An older message that someone pasted stays inside the message that they pasted it into, unless
   `--split` names it, and an export with nothing pasted is split at every header.
5. Nobody is named as a sender unless the export's header names them. The command never guesses who
   was holding the phone.
6. Running the command again never costs us a message that it had already saved.
7. A message that arrives up to five minutes late never turns the messages around it into pasted
   text, however often someone sent the same thing in a minute.
8. Two messages that the exports show to be different are never saved as one, and a rerun never
   replaces one with the other.
9. A message that overlapping French and English exports both have is saved once, in the words of
   one of them.
10. An export that begins in a clock that the command can't read is reported, and never saved under
    a pasted line's name and date.
11. Adding never removes, rewords or reorders a saved record, and adding the same export again
    changes nothing.
12. A chat's exports, added one at a time in any order with their date orders given, hold the same
    messages, each as often, as one run with all of them. README.md gives the one exception.
13. Exports that the phone didn't name after one chat are only put together by `--add-to`.
14. Splitting changes no text: all of the export is still in its records, once and in order.
15. Only the lines that we name are split off, in that export and in others with the same message. A
    conversation that `--split` was never used on gets the answers that it would without that option.
16. A message that's all saved in split-off pieces is never saved again whole, and no text is lost
    by leaving it out.

## Other rules

### Headers
- The formats are those of WhatsApp's "Export chat" on Android and iPhone.
- An export has to be UTF-8. A header is an unindented date with a year, then a time, either in
  brackets or followed by a dash. Digits may be in any script.
- The words for the half of the day are AM/PM (with any dots), ص/م, Sub/Ngo, subaka/kikiiɗe, "du
  matin" for AM, and "de l’après-midi" (either apostrophe) and "du soir" for PM.
- A line before the first header "begins with a date and a time" if it has, unindented, a real date
  in numbers with a year, and then hours and minutes. Between them there may be punctuation and one
  letter, or one word if a dash or a closing bracket comes later, as in a header.
- A two-digit year is from 1970 to 2069. A year only comes first if it has four digits.
- An export's first line that looks like a header is one.
- README.md gives the rule for which lines are headers, and its limits.
- A list's last date is read in the export's order, unless the calendar rules that out for the lines
  that are written like it. A repeat isn't a return from a list, since it may be a quotation.
- Lines that are written like both the export's first and last header-like lines are never a typed
  list (question 1). A line that some date order puts in a list doesn't count towards any order,
  unless it's written like one of those two.
- Between a typed future date and a paste, however long, the likelier reading wins. A name that's on
  no other line counts towards a typed date. One can still become a header and hold the messages up
  to that date, mostly if it's only a day or two ahead and the replies take hours, or if its name is
  on another line too. The other way round, a message with a paste from this chat's own days can
  become text of an earlier message, along with those between them. That's mostly if the paste has
  hundreds of lines, or if its sender wrote nothing else and nobody replies soon.
- A typed or pasted line that becomes a header can make an export undecidable, or tip its date
  order, most often if it covers only a few days.
- An export that runs forward in both orders is undecidable, even if one leaves shorter silences,
  unless it's being added and the saved records show its order.
- When a given order is checked, "the export's own style" is that of its first header. When adding,
  an export also counts as readable without the option if the saved records show its order.
- The clock style may change within a file. If the date order does, the export is undecidable.
- A sender is everything before the first ": ", unless a quotation is open there, by README.md's
  rule. An iPhone's notice keeps the name in its header, which may be the group's.

### Conversations
- Exports are one conversation if the phone named them after the same chat ("WhatsApp Chat with X",
  "Discussion WhatsApp avec X", "Chat de WhatsApp con X", or `_chat.txt` in "WhatsApp Chat - X"),
  with or without a copy number such as "(1)". README.md says how to keep two such chats apart. Any
  other file is a conversation of its own, and a name that's taken gets -2, -3 and so on.
- A message in two exports is kept once, as the export that starts earlier has it, or when adding as
  it was saved. One whose sender was renamed between exports appears twice.
- Of the phone's words that README.md lists, those for a deleted message have to be its whole text.
  Those for a file or a GIF have to make up its first line. A file's name has an extension, such as
  ".jpg", and a GIF's words have the iPhone's mark.
- If two headers both give seconds, and those differ, they're two messages. One without seconds
  stands for any one like it in that minute, but only one. Once it has, in merging or in replacing
  a saved record, it keeps that one's second for later runs.
- Each export's messages keep their order. Where only the time can place them among another
  export's, and the minute is the same, the export that starts earlier, or else ends earlier, is
  first.
- If one of a conversation's exports can't be read or decided, its others are still saved.

### Saving
- Saved files are only replaced if the new records include all the old ones, or would with fewer of
  the named lines split off. So a conversation that was misread in any other way has to be redone as
  README.md says.
- A keepsake is made afresh whenever its records are, so edit a copy. One whose records are missing
  or damaged, or have lost lines, is left alone, unless the run would write the very same page.
- A keepsake's headings, and the reports, are in English.

### Adding
- The exports are merged with each other as in any run, and then with the saved records.
- `--add` looks for the conversation under the chat's own name, and then under the one with -2 or -3
  that this run would give it. It looks nowhere else, so one that an earlier run saved as Awa-2 may
  need `--add-to Awa-2`.
- The NAME of `--add-to` is spelled just as in `NAME.jsonl`. A keepsake without its records isn't a
  saved conversation.
- "The very same header and text" is byte for byte, including marks and the line endings in a text.
- An export whose order seems to change partway stays undecidable, whatever is saved.
- If every export is refused, nothing is written, and there's no `added` line.
- A field that someone added to a record by hand is dropped, as it is in a rerun.

### Splitting
- A named line that has no date in the export's order leaves the export unsaved, even in a range
  (rule 2).
- If an export is in `either order`, a named line such as 13/04 settles it, and one such as 04/05
  makes it undecidable (rule 3). Only giving the order helps then, whatever is saved.
- A saved record is only corrected by an export that has the same header and text, apart from line
  endings. Its path and line numbers may differ.
- A message is all there in pieces if its start, and each line in it that looks like a header, is
  alike to one in a record and those split off it, in order and with all its text. The pieces may
  have more. They stand for one message, so if it was sent twice the second is saved whole.
- A named line is inside a saved record if that has it after the same words as the export does, and
  isn't another of the export's messages. An export with nothing new to add isn't refused for that.
- If two exports of a run name different lines of one message, it's split at all of them.
- Records from before `split_off` count as split off if they're more than five minutes older than
  the message that they came straight after, and that isn't a notice.
- An export with nothing new also adds nothing if records in a row spell out one of its messages
  byte for byte, whether or not they were split off (rule 11). That's the one exception to rule 15.
- When adding, a line that's split off never shows the date order, but it can contradict it.
- If a correction that leaves fewer records is interrupted, its old keepsake may have to be moved.
- Among another export's messages, a late one is placed by the time of the message that it came
  after.
