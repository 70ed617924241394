# chatkeep

Reads the WhatsApp exports of a shared phone, whatever language it was in. For each export it works
out the date order, and which lines are real headers and not pasted older messages. For each
conversation it saves uniform records (`NAME.jsonl`) and a keepsake to open in a browser or print
(`NAME.html`).

## Running it

    stet build
    tmp/main --out tmp/keepsakes examples/*.txt

The two exports of Famille Diop, one in French and one in English, become one conversation. Tonton's
could be from 3 April or 4 March, so it's reported and not saved. If you know which, say so:

    tmp/main --out tmp/keepsakes examples/*.txt --day-first examples/*Tonton.txt

`--month-first` and `--year-first` work the same way, each for one export. An order is refused if
the export can be read without it, and a header in the export's own style then has no date in it,
such as 3/13/24 with `--day-first`. The error says `another date order`, and gives that line. Any
other order is obeyed, so check it if the phone's language has changed.

The command exits with 0 if everything was saved, 1 if an export or a conversation was left unsaved,
and 2 for a wrong option or a file that couldn't be read or written.

Exports are one conversation if the phone named them after the same chat, and "Awa (2)" counts as a
copy of "Awa". To keep two such chats apart, run the command once for each, with different `--out`
folders. Or rename one chat's files, or an iPhone's folders, as in `WhatsApp Chat with Awa 2.txt`.

## Adding each month

1. Export the chat, and leave the file's name as the phone made it.
2. Add it to what's saved. The first time, this just saves it.

       tmp/main --out tmp/keepsakes --add "Discussion WhatsApp avec Awa.txt"

3. Check that it ends with a line like this one, and reports no error. Then clear the phone.

       added 2 records, making 6 in tmp/keepsakes/Awa.jsonl, and tmp/keepsakes/Awa.html

You don't need the earlier exports to add one. An old one that turns up can be added too, and adding
one twice changes nothing. Saved records stay as they are, so a message that has since been edited
or deleted is there in both forms.

Any two files could be called chat.txt. So `--add` only adds if the phone named the export after the
same chat as an export that one of the saved records came from. Any other export is handled as it is
without `--add`. If the group or the file was renamed, name the conversation yourself, each time:

    tmp/main --out tmp/keepsakes --add-to Awa "WhatsApp Chat with Awa Diop.txt"

That adds all the exports to `Awa.jsonl`, and titles the keepsake Awa. It exits with 2 if no such
conversation is saved.

When adding, a saved record with the very same header and text as one of the export's messages shows
how that date was read. Dates such as 04/04 show nothing, and nor do pasted lines. If the export
fits two orders and those records point to just one, it's used, and the report says
`day first (as saved)` or `month first (as saved)`. An export that they show to be in
`another date order` is refused, even if you gave its order. That has two limits:

- A line that's a header in one order and pasted text in the other shows nothing, since an old paste
  could misdate the whole export. Such an export can stay undecidable, and need `--day-first` or
  `--month-first`.
- Two different messages can have the very same header and text, such as "Waaw" at 10:00 on 02/04
  from a day-first phone and from a month-first one. Adding the second is refused, though one run
  with both exports keeps both.

**Adding doesn't correct a misread conversation.** The misread records stay, and the right ones are
put beside them or refused. See "Redoing a conversation", or for late messages the next section.

## Messages that arrived late

After the phone has had no network, messages arrive hours late, and look just like a paste:

    Awa.txt: day first, 2024-03-13 to 2024-03-13, 4 records; kept as pasted text: lines 2, 4, 7

If lines 2 and 4 are real messages, run the command again and say so:

    tmp/main --out tmp/keepsakes Awa.txt --split Awa.txt:2 --split Awa.txt:4

Each then begins a record of its own, where it stands in the export, and the saved files are
corrected. `--split Awa.txt:2-5` does that for every line from 2 to 5 that's kept as pasted text.
Spell the export just as you gave it, or the command exits with 2. If a `--split` names no line that
looks like a header, that export is left unsaved, with `nothing to split`. So is one with a named
line that has no date in the export's order.

- **A correction needs all of the chat's exports, and no `--add` or `--add-to`.** Those can split an
  export that's new, but they never change a saved record, so they refuse a line that's inside one,
  in whichever language.
  To see the lines before you add an export, first save it with another `--out` folder.
- **A rerun has to repeat every earlier `--split`,** or it's refused for records "that these exports
  lack". To take one back, see "Redoing a conversation".
- **Naming a line once is enough.** A message isn't saved again whole if all of it is there in
  pieces that were split off, in whichever language. They may be among the records that you add to,
  or in another export of the run. Its own export's report still lists the lines as pasted text.
- **A message with more in it than the pieces is saved whole,** beside them. So if an export has
  more late messages in the same place, name those when you add it.
- **Two alike late messages can be taken for one,** such as photos that Awa sent in one minute, if
  they arrived at different times and are split off in different exports. That can put pieces out of
  order, and a later export may then save their message whole.

## Which lines are headers

Where nothing is pasted, a line in the export's own style that looks like a header is one if it's
either:

- no older than the header before it, even if it repeats an earlier line; or
- up to five minutes older, and repeats no earlier line.

That also holds when something is pasted elsewhere in the export. Three things stay as text: pastes,
a repeat that's older than the header before it, and a typed future date from which the chat goes
back by more than five minutes.

So does a typed list, such as a tontine's turns, however long it is and whoever it names. That's
lines whose date and time are written differently from the header before them: in another style, or
with just an `à` or an `h` that differs. The export then has to return to that header's way of
writing, at a time no older than the header and more than five minutes before the last of them. A
change of style that lasts is still read as messages.

An export doesn't mark what was pasted or typed, so the rule has limits:

- A list can still become messages if it ends the export, or is typed just as the phone writes. So
  can one whose last line's date has passed before anyone writes again.
- After a change of style, a paste in the old style can make the messages since that change look
  like a list. That takes one that's dated between them, and that the export doesn't already have.
- A pasted or typed line that fits the rule gets a record of its own. So does a typed future date
  that the chat never goes back from, unless it quotes one that was kept as text.
- A photo that arrives late stays text if its sender already has one with that time, since it's an
  older repeat. A message that's more than five minutes late stays text too, as do those sent while
  the phone's clock was set back. The five minutes are counted without seconds, but a repeat is
  older even by a second.
- A late message can be taken for more of a paste, if it comes straight after one from the last few
  hours of another chat, or after a message whose text begins with a pasted header.
- When the time goes back by more than five minutes, either a future date was typed or an older
  message was pasted. The likelier reading wins, and it can be the wrong one, above all for a date
  that's only a day or two ahead, or a recent paste of hundreds of lines. The same goes for a line
  in another style.
- A notice holds no pasted text. So if the line after one looks like a header in the export's own
  style, it is one, however old it is, and even if it's a repeat. Only a typed list stays text
  there.

The report gives the lines that were kept as pasted text. Look at them if there are more than you
expect, and name any real messages with `--split`.

Text before the first header is kept as a preamble. But if one of its lines begins with a date and a
time, the export is probably in a clock that the command doesn't know. It isn't saved, and the error
gives that line's number. If the line is only a note, put a space before it. After the first header,
a line in an unknown clock is kept as text of the message before it.

## Senders and notices

A header whose first ": " is inside a quotation is a notice, as in
`Awa a changé le sujet en "Tabaski: 2024"`. A quotation mark straight after a letter or digit may
close a quotation, but never opens one, so `Moussa 5"` is a sender. That rule has a limit:

- A name with a lone quotation mark anywhere else, as in `Moussa "Baye` or `Awa 🌺"`, still has its
  messages taken for notices. Rename the contact, and export the chat again.
- A notice that opens its quotation straight after a letter or digit, and has ": " in it, is taken
  for a message.

## Exports that overlap

A message that's in several exports is saved once, untranslated, even if the phone's language was
changed between them. These count as the same words, with an iPhone's marks and full stops too:

| French | English | Where |
|-|-|-|
| `Ce message a été supprimé` | `This message was deleted` | The whole message |
| `Vous avez supprimé ce message` | `You deleted this message` | The whole message |
| `<Ce message a été modifié>` | `<This message was edited>` | At the end of a message |
| `(fichier joint)` | `(file attached)` | After a file's name |
| `<pièce jointe : NAME>` | `<attached: NAME>` | At the end of a message, with any space before the colon and no full stop |
| `GIF retiré` | `GIF omitted` | On an iPhone |

So do the usual placeholders for media, such as `<Médias omis>` and `<Media omitted>`. All the rest
has to agree, including a file's name, any caption, and the seconds if both headers give them.
Inside a sentence these words are ordinary text. Messages in the phone's other languages, and
notices, may still appear twice. So does a message with late ones inside it, until they're split
off.

## Redoing a conversation

If a saved conversation only lacks a message, running the command again with all of its exports
restores that, and `--split` corrects one with real messages inside someone else's. But one that was
misread in another way isn't replaced: with real messages in a preamble, with a paste split off or a
typed list as messages, with messages as notices or twice over, or in the wrong date order. The
corrected records differ from the saved ones, so it says that the saved file has records "that these
exports lack". `--add` and `--add-to` don't correct it either. To redo it:

1. Move both `NAME.jsonl` and `NAME.html` out of the folder, or give a new folder with `--out`.
2. Run the command again with all of that conversation's exports. Each saved record's `export`
   says which one it came from.
3. Keep the old files until you've checked the new ones. If an export is gone, keep them for good,
   since they may be the only copy of its messages.

So it's still worth keeping each month's export, in a folder of its own.

## Records

Each line of `NAME.jsonl` is one JSON object.

| Field | What it holds |
|-|-|
| `date`, `time` | `2024-03-11` and `19:10:00`, by the phone's clock. Null for a preamble |
| `kind` | `message`, `media` (a placeholder), `notice`, or `preamble` (text before the first header) |
| `sender` | The name in the header, or null if it has none |
| `text` | The text, exactly as exported |
| `export`, `line` | Where it came from |
| `pasted_lines` | The export's lines in this text that look like headers |
| `header`, `ending` | What the export has before and after the text |
| `matched_second` | Only there if the header has no seconds, and another export gave them |
| `split_off` | Only there, as `true`, if `--split` parted it from the record before it |

## What's proved

The proofs are about runs that don't crash. Two messages count as *alike* if they have the same
date, minute, kind, sender and text, or for media the same caption. Whether a line ends in LF or
CR LF isn't compared. Nor is the language of the phone's words under "Exports that overlap", or the
kind of a message that has them.

**Records**

- Every byte of an export that's read is in the header, text or ending of one of its records, in
  order. Each header that's chosen gets one record.
- A record's sender is what its header has between the timestamp and the first ": ", or a colon that
  ends the line. Nothing is taken off its ends but spaces and direction marks. A header only goes
  without a sender if its line has no such colon, or has a quotation mark. Telling a notice that
  quotes a colon from a name is only tested.

**Which lines are headers** ([src/header_rule.stet](src/header_rule.stet) has the exact words)

This part and the next are about an export on its own, before any `--split`. When adding, the saved
records can also pick its date order, and that can be the wrong one.

- Every line in which a timestamp is recognized is considered.
- An export is only read if no line before its first header begins with a date and a time. If one
  does, the first such line is the reason that's given. Recognizing those lines is only tested.
- Except after a notice, a header is never more than five minutes older than the one before it, and
  is never an older repeat.
- After a notice, the next line with a timestamp is a header if it's in the export's own style and
  order, unless it's in a typed list.
- A line that fits the rule above is only kept as text if:
  - it's in a typed list;
  - it's later than the header before it, and the next header is more than five minutes before it;
  - it's a repeat that's later than every header so far; or
  - it's late, and its message begins with a pasted header, or it runs on from pasted text that
    isn't just a quotation of this chat.
- So a *plain* export is split at every header, however many messages are late or sent again. That's
  one in a single style, in which every line with a timestamp fits the rule, and no message begins
  with a pasted header.

Where several readings keep the rule, the choice among them is only tested. So it isn't proved that
a paste stays in the message that it was pasted into, or that a typed date or list stays text.

**Date order**

- Every date in an export's records is its header's, read in the one order of the whole export.
- The command only picks an order if each other order gives the same headers and dates, or finds
  fewer headers, not counting repeated lines or those that may be in a typed list.
- An export that's plain in its true order is never given other dates, unless you give the order. So
  one that's plain in two orders, with different dates, is reported.
- An order that you give is refused if the export can be read on its own without it, and one of its
  headers in the first one's style has no date in that order. No other such export is refused by
  that check. The line that the error gives is only tested.
- Unless it begins in an unknown clock, a plain export is decided whenever the calendar rules out
  the other orders, as a day above 12 does, on a line that can't be in a typed list. No line can if
  it's written just like the first. That any other export gets decided, and rightly, is only tested.

**Splitting**

- Every byte of the export is still in its records, once and in order. Each header gets one record,
  with its date, time and sender.
- The headers are those that it had and the named lines that look like one, and no others. Reading
  the option, and which export it's for, are only tested.
- It keeps its date order. One that was in `either order`, with none given, is only split if the
  order still makes no difference, or if the calendar now leaves just one.
- A `--split` that names no line that looks like a header is always refused, and no other is refused
  for that reason. That the export is otherwise split, if its dates allow, is only tested.

**Messages that are there in pieces**

Before merging or adding, a message may be swapped for pieces, from the saved records or from an
export with `--split`. The rules in the parts below are about the messages that come out of that.

- No text is lost by it. Each of an export's messages, and each line in one that looks like a
  header, still has one alike with all its text, as many times. That's checked on every run, which
  would crash before it saved the conversation. The check doesn't compare seconds, or tell 04/05
  from 05/04, and how it cuts a message at those lines is only tested.
- Nothing is swapped in a run with no `--split` and no records to add to.
- That the pieces are always found, so that the message isn't saved again whole, is only tested. So
  is that no other message is swapped.

**Merging and the keepsake**

- The conversation has all of each export's messages, or ones alike. If an export has "waaw" three
  times in a minute, so does the conversation, and at each second that the export gives.
- Alike messages in different exports count once. The conversation has as many as the export with
  the most, and only more if their seconds show that they're different messages.
- Apart from a media placeholder, only those words of the phone's are set aside when texts are
  compared, with spaces, marks and a full stop. That they're found where the phone wrote them, and
  nowhere else, is only tested.
- Each of its records is one of an export's, unchanged but for `matched_second`. Their order is only
  tested.
- The keepsake has an entry for each record, in order, with its whole text and its sender, escaped
  for HTML. Only a blank preamble is left out. The days and times that it shows are only tested.

**Adding**

- An export with no `--split` is never refused for a line that's inside a saved record. That one
  with such a line named is refused, and no other, is only tested.
- Every saved record stays, in the same order and with every field. One without a second may gain
  one. Each other record is one of the exports' messages. Where those go is only tested.
- The two rules above on alike messages hold here too, with the saved records as one more export.
  That adding exports one at a time gives as many as one run is only tested.
- If the saved records already have all the messages, with their seconds, the records don't change.
- An export is refused if one of its messages is saved on another date, with the very same header
  and text, before or after any `--split`. Otherwise, one that can be read without the saved records
  is read just the same.
- An order is only taken from the saved records if none was given, and one of the export's messages
  is saved with its date in that order. That they point to no other order, that 04/04 and pasted
  lines show nothing, and that an order is taken whenever they show one, are only tested.
- Exports are only grouped by their file names if the phone named them after one chat, and `--add`
  only picks saved records if one of them came from an export of that chat. Reading a chat's name
  from a file's is only tested, and so is that nothing but `--add-to` goes around those two rules.

**Saving**

- The only files that are written are a conversation's records, with one line that reads back as
  each record, and its keepsake.
- Saved records are only replaced if the new ones include them all, as many times, and with each
  second that was known.
- The exception is a correction with `--split`. Then all of the exports' messages are saved, and
  each old record is one that those exports would give with fewer of the named lines split off. A
  line that's named in one export counts as named in the others that have its message. That the new
  records keep the old ones' seconds is only tested.
- A keepsake that's there has to be the very one being written, or have no more entries than those
  old records would give. Counting its entries is only tested, and their text isn't compared.
- Without `--split`, the command only says that a saved file has records that the exports lack if it
  has. With `--split`, it can say so wrongly and refuse a correction, if alike messages share a
  minute or one message is saved in several forms.
- It only exits with 0 if all the exports that it read were saved.

## What's only tested

- Recognizing timestamps and their seconds, notices, media and a message that begins with a pasted
  header, and which lines `pasted_lines` and the report list.
- The choice among readings and orders. Generated chats in seven phone styles are compared with what
  was said. They have notices, repeats, late messages, quotations, old and recent pastes, typed
  lists and future dates. A paste from the chat's own days is only drawn with up to 40 lines, and
  with a reply within minutes unless its sender says more. A typed date is drawn with a reply within
  two hours, and no message in the day after the event. Other cases can be misread, as NOTES.md
  says.
- That the search always ends on a reading. It checks that on every line, and would crash otherwise.
- Reading the options and the files that they name, that all of a chat's exports do become one
  conversation, and what its files are called.
- That a run which would lose nothing does replace the files, correct them or add to them, and the
  numbers that it prints.
- That exports are added to the same saved records that their dates were checked against.
- Saves that are interrupted, two runs at once, exports of 100,000 messages, splitting off as many,
  finding them again in another language, a typed list as long, and adding to 200,000 records.
