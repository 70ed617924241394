# chatkeep

chatkeep is a command for a family that shares a phone, and exports its WhatsApp chats as text
before clearing space. It reads those exports, from Android or an iPhone, even if the phone's
language was changed between them. For each conversation it saves a keepsake to open in a browser or
print (`NAME.html`), and the same messages as uniform records (`NAME.jsonl`).

An export doesn't say whether 03/04 is in March or April, or whether a line that looks like a
message's header was really pasted into another. The command works both out from the flow of the
times, and tells you if it can't decide the date order. It never guesses who was holding the phone.

It's proved that an export is cut into records with none of its text lost, and that adding one keeps
every saved record. That a paste stays inside its message is only tested. The first sections give
the routine. Then come the [rules](#how-an-export-is-read), their [limits](#limits), and
[what's proved](#whats-proved) in full.

## Saving a chat

Build the command, and give it a folder to save in and a chat's exports. From this project's folder:

    stet build
    tmp/main --out tmp/keepsakes examples/*Diop.txt

That prints how each export was read, and what was saved:

    examples/Discussion WhatsApp avec Famille Diop.txt: day first, 2024-03-11 to 2024-04-02, 5 records; kept as pasted text: lines 7, 8
    examples/WhatsApp Chat with Famille Diop.txt: month first, 2024-04-02 to 2024-04-14, 4 records
    saved 8 records in tmp/keepsakes/Famille Diop.jsonl, and tmp/keepsakes/Famille Diop.html

The two exports become one conversation, since the phone named them after the same chat, and the
photo that's in both is saved once. Open `tmp/keepsakes/Famille Diop.html` to read it.

The third example could be from 3 April or 4 March, so on its own it's reported as undecidable, and
isn't saved. If you know the order, give the export with `--day-first`, `--month-first` or
`--year-first`:

    tmp/main --out tmp/keepsakes --day-first examples/*Tonton.txt

The command exits with 0 if everything was saved, 1 if an export or a conversation was left unsaved,
and 2 for a wrong option or a file that couldn't be read or written.

## Adding each month

1. Export the chat, and leave the file's name as the phone made it.
2. Add it to what's saved. The first time, this just saves it.

       tmp/main --out tmp/keepsakes --add "Discussion WhatsApp avec Awa.txt"

3. Check that it ends with a line like this one, and reports no error.

       added 2 records, making 6 in tmp/keepsakes/Awa.jsonl, and tmp/keepsakes/Awa.html

4. Keep the export in a folder of its own, since a correction needs it. Then clear the phone.

You don't need the earlier exports to add one. An old one that turns up can be added too, and adding
one twice changes nothing. Saved records stay as they are, so a message that has since been edited
or deleted is there in both forms.

`--add` only adds if the phone named the export after the same chat as one that a saved record came
from. Any other is handled as it is without `--add`. So if the group or the file was renamed, name
the conversation yourself, each time:

    tmp/main --out tmp/keepsakes --add-to Awa "WhatsApp Chat with Awa Diop.txt"

That adds all the exports to `Awa.jsonl`, and titles the keepsake Awa. It exits with 2 if no such
conversation is saved.

## Messages that arrived late

After the phone has had no network, messages arrive hours late, and look just like a paste. So look
at the lines that the report lists, if there are more than you expect:

    Awa.txt: day first, 2024-03-13 to 2024-03-13, 4 records; kept as pasted text: lines 2, 4, 7

If lines 2 and 4 are real messages, run the command again and name them:

    tmp/main --out tmp/keepsakes Awa.txt --split Awa.txt:2 --split Awa.txt:4

Each then begins a record of its own, where it stands in the export, and the saved files are
corrected. The records that a message is split into are its *pieces*. `--split Awa.txt:2-5` names
every line from 2 to 5 that's kept as pasted text.

- **Spell the export just as you gave it,** or the command exits with 2. If a `--split` names no
  line that looks like a header, or one with no date in the export's order, even in a range, that
  export is left unsaved, with `nothing to split`.
- **A correction needs all of the chat's exports, and no `--add` or `--add-to`.** Those can split an
  export that's new, but they refuse a line that's inside a saved record, in whichever language. To
  see the lines before you add an export, first save it with another `--out` folder.
- **A rerun has to repeat every earlier `--split`,** or it's refused for records "that these exports
  lack". To take one back, redo the conversation.
- **Naming a line once is enough.** A message isn't saved again whole if all of it is in pieces, in
  whichever language, among the records that you add to or in another export of the run. Its own
  export's report still lists the lines as pasted text.

## Redoing a conversation

If a saved conversation only lacks a message, running the command again with all of its exports
restores that. But one that was misread in a way that `--split` can't correct isn't replaced, since
it has records "that these exports lack". It may have the wrong date order, say, or a paste or a
typed list as messages. Adding doesn't correct it either. To redo it:

1. Move both `NAME.jsonl` and `NAME.html` out of the folder, or give a new folder with `--out`.
2. Run the command again with all of that conversation's exports. Each saved record's `export`
   says which one it came from.
3. Keep the old files until you've checked the new ones. If an export is gone, keep them for good,
   since they may be the only copy of its messages.

## How an export is read

NOTES.md has the finer rules.

### Which lines are headers

A line in the export's own style that looks like a header is one if it's either:

- no older than the header before it, even if it repeats an earlier line; or
- up to five minutes older, and repeats no earlier line.

The five minutes are counted without seconds, but a repeat is older even by a second. Pastes stay as
text, and so does a typed future date from which the chat goes back by more than five minutes.

So does a typed list, such as a tontine's turns, however long it is and whoever it names. That's
lines whose date and time are written differently from the header before them: in another style, or
with just an `à` or an `h` that differs. The export then has to return to that header's way of
writing, at a time no older than the header and more than five minutes before the last of them. A
change of style that lasts is still read as messages.

A notice holds no pasted text. So if the line after one looks like a header in the export's own
style, it is one, however old it is and even if it's a repeat, unless it's in a typed list.

Text before the first header is kept as a preamble. But if one of its lines begins with a date and a
time, the export is probably in a clock that the command doesn't know. It isn't saved, and the error
gives that line's number. If the line is only a note, put a space before it.

### Date order

The report gives the order that was used, or `either order` if all the dates are like 05/05.

An order that you give is refused if the export can be read without it, and a header in the export's
own style then has no date in it, such as 3/13/24 with `--day-first`. The error says
`another date order`, and gives that line. Any other order is obeyed, so check it if the phone's
language has changed.

When adding, a saved record with the very same header and text as one of the export's messages shows
how that date was read. Dates such as 04/04 show nothing, and nor do pasted lines. If the export
fits two orders and those records point to just one, it's used, and the report says `(as saved)`. An
export that they show to be in `another date order` is refused, even if you gave its order.

### Senders and notices

A header whose first ": " is inside a quotation is a notice, as in
`Awa a changé le sujet en "Tabaski: 2024"`. A quotation mark straight after a letter or digit may
close a quotation, but never opens one, so `Moussa 5"` is a sender.

### Exports that overlap

A message that's in several exports is saved once, untranslated. These count as the same words, with
an iPhone's marks and full stops too:

| French | English | Where |
|-|-|-|
| `Ce message a été supprimé` | `This message was deleted` | The whole message |
| `Vous avez supprimé ce message` | `You deleted this message` | The whole message |
| `<Ce message a été modifié>` | `<This message was edited>` | At the end of a message |
| `(fichier joint)` | `(file attached)` | After a file's name |
| `<pièce jointe : NAME>` | `<attached: NAME>` | At the end of a message, with any space before the colon and no full stop |
| `GIF retiré` | `GIF omitted` | On an iPhone |

So do the usual placeholders for media, such as `<Médias omis>` and `<Media omitted>`. All the rest
has to agree, including a file's name, any caption, and the seconds if both headers give them.
Inside a sentence these words are ordinary text.

## Limits

### File names

- "Awa (2)" counts as a copy of "Awa". To keep two such chats apart, save them in different `--out`
  folders, or rename one's files or iPhone folders, as in `WhatsApp Chat with Awa 2.txt`.
- A chat called "Classe (6)" and its copy, "Classe (6) (1)", are saved as two chats.
- File names in languages other than French, English and Spanish aren't joined to their chat.
- To correct a renamed group, first give its files one chat's name.

### Dates and clocks

- One pasted or typed line, above all the last, can tip a short export's date order, or make it
  undecidable. When adding, one saved message can tip it too.
- `--split` reads a line in the export's order, so it misdates one that's from another order.
- When adding, a line that's a header in one order and pasted text in the other shows nothing. Such
  an export can stay undecidable, and need its order given.
- Two different messages can have the very same header and text, such as "Waaw" at 10:00 on 02/04
  from a day-first phone and from a month-first one. Adding the second can be refused, though one
  run with both exports keeps both.
- Some unknown clocks, such as `[18:40, 13/03/2024]`, aren't noticed. If such an export has a paste
  in a known clock, it's saved under that line's name and date. After the first header, a line in
  any unknown clock is kept as text of the message before it.
- `24-03-13` is read as a day in 2013.
- Lines that end in a lone CR make one record.

### Pastes and typed dates

- A pasted or typed line that fits the rule for headers gets a record of its own. So does a typed
  future date that the chat never goes back from, unless it quotes one that was kept as text.
- When the time goes back by more than five minutes, either a future date was typed or an older
  message was pasted. The likelier reading wins, and it can be the wrong one, above all for a date
  that's only a day or two ahead, or a recent paste of hundreds of lines. The same goes for a line
  in another style.
- A list can become messages if it ends the export, or is typed just as the phone writes. So can one
  whose last line's date has passed before anyone writes again.
- After a change of style, a paste in the old style can make the messages since that change look
  like a list. That takes one that's dated between them, and that the export doesn't already have.

### Late messages

- Until you name it, a message that's more than five minutes late stays text. So do those sent while
  the phone's clock was set back, and a late photo whose sender already has one with that time.
- A late message can be taken for more of a paste, if it comes straight after one from the last few
  hours of another chat, or after a message whose text begins with a pasted header.
- A message with more in it than the saved pieces is saved whole, beside them. So if an export has
  more late messages in the same place, name those when you add it.
- Two alike late messages, such as photos that Awa sent in one minute, are taken for one if they
  arrived at different times and are split off in different exports. That can put pieces out of
  order, and a later export may then save their message whole.
- A correction can be refused wrongly, if alike messages share a minute or one message is saved in
  several forms. The conversation then has to be redone.

### Senders

- A name with a lone quotation mark that isn't straight after a letter or digit, as in
  `Moussa "Baye` or `Awa 🌺"`, has its messages taken for notices. Rename the contact, and export
  the chat again.
- A notice can get a made-up sender from an unquoted colon, as in `Awa a ajouté Garage: Moussa`. It
  can also get one from nested quotations, or from one that opens straight after a letter or digit.

### Several exports

- Notices, and the phone's words in languages other than French and English, may be saved twice. So
  is a message with late ones inside it, in two languages, until they're split off.
- A late message can put other exports' messages out of order, if it comes after a notice or is only
  a few minutes late.
- An old export can be added after later ones, if it has the same preamble as one of them.
- Within one minute, added messages go after the saved ones, unless the export has those too. That
  can put an answer before its question.

## Records

Each line of `NAME.jsonl` is one JSON object.

| Field | What it holds |
|-|-|
| `date`, `time` | `2024-03-11` and `19:10:00`, by the phone's clock. Null for a preamble |
| `kind` | `message`, `media` (a placeholder), `notice`, or `preamble` (text before the first header) |
| `sender` | The name in the header, or null if it has none |
| `text` | The text, exactly as exported |
| `export`, `line` | Where it came from |
| `pasted_lines` | The export's lines in this text that look like headers |
| `header`, `ending` | What the export has before and after the text |
| `matched_second` | Only there if the header has no seconds, and another export gave them |
| `split_off` | Only there, as `true`, if `--split` parted it from the record before it |

## What's proved

`stet prove` checks these for every run that doesn't crash. Two messages are *alike* if they have
the same date, minute, kind, sender and text, or for media the same caption. Line endings aren't
compared. Nor is the language of the phone's words above, or the kind of a message that has them.

### Reading an export

The rules on headers and orders are about an export on its own, before any `--split`.

- Every byte of an export is in one of its records, once and in order, even after `--split`. Each
  header gets one record.
- A record's sender is the name that its header has before the colon. A header only goes without one
  if its line has no such colon, or has a quotation mark.
- An export is only read if no line before its first header is recognized as beginning with a date
  and a time.
- Except after a notice, a header is never more than five minutes older than the one before it, and
  is never an older repeat. A line that fits the rule for headers is only kept as text if it may be
  in a typed list, a typed future date or a quotation of one, or more of a paste.
  [src/header_rule.stet](src/header_rule.stet) has the exact words.
- So a *plain* export is split at every header. That's one in a single style, in which every line
  with a timestamp fits the rule, and no message begins with a pasted header.
- All of an export's dates are read in one order. The command only picks one if each other order
  gives the same headers and dates, or finds fewer headers, not counting repeats and possible lists.
- An export that's plain in its true order is never given other dates, unless you give the order.
  If it begins in a known clock, it's decided whenever the calendar rules out the other orders, on a
  line that's written just like the first and isn't a repeat.
- An order that you give is refused if the export can be read without it, and a header in its own
  style then has no date in that order.
- After `--split`, the headers are just those that it had and the named lines that look like one.
  Its date order stays, unless it was `either order` and the calendar now leaves just one.

### Merging and adding

A message may first be swapped for its pieces, from the saved records or an export with `--split`.
It's checked on every run that this loses no text, and the command would crash before saving if it
did. That check doesn't compare seconds, or tell 04/05 from 05/04. The rules below are about the
messages after any swap, and nothing is swapped in a run with no `--split` and nothing to add to.

- The conversation has all of each export's messages, or ones alike. If an export has "waaw" three
  times in a minute, so does the conversation, and at each second that the export gives.
- Alike messages in different exports, or in the saved records, count once. There are as many as in
  the one with the most, and only more if their seconds show that they're different messages.
- Each record is one of an export's or a saved one, unchanged but for `matched_second`.
- Adding keeps every saved record, in the same order. If they already have all the messages, with
  their seconds, they don't change.
- An export isn't added if one of its messages is saved on another date, with the very same header
  and text. An order is only taken from the saved records if none was given, and one of the export's
  messages is saved with its date in that order.
- Exports are only grouped by their file names if the phone named them after one chat, and `--add`
  only picks saved records if one of them came from an export of that chat.

### Saving

- The command only exits with 0 if all the exports that it read were saved. With no `--split` and
  nothing to add to, each of their messages then has one alike, with its date and any seconds.
- The only files that are written are a conversation's records, which read back as they were
  written, and its keepsake. That has each record's whole text and sender, in order and escaped for
  HTML, and only leaves out a blank preamble.
- Saved records are only replaced if the new ones include them all, as many times and with each
  second that was known. The exception is a correction, where each old record has to be one that the
  exports would give with fewer of the named lines split off, in any export that has its message.
- A keepsake is only replaced by the very same page, or if it has no more entries than the old
  records would give. Their text isn't compared.
- Without `--split`, the command only says that the exports lack saved records if they do.

## What's only tested

`stet test --scripts` runs the tests of everything else, including:

- **Recognizing things:** timestamps and their seconds, lines that begin with a date and a time,
  notices, media, the phone's words, a message that begins with a pasted header, and a chat's name
  in a file's.
- **The choice among readings that keep the rule.** So it isn't proved that a paste, a typed date or
  a list stays text, or that any other export than those above is decided, and rightly. Generated
  chats in seven phone styles are compared with what was said. A paste from the chat's own days is
  only drawn with up to 40 lines, and with a reply within minutes unless its sender says more. A
  typed date is drawn with a reply within two hours, and no message in the day after the event. That
  the search always ends on a reading is checked on every line.
- **Splitting:** that an export is split whenever its dates allow, that a message's pieces are found
  and no other is swapped, and how the check for lost text cuts a message up. So is that adding
  refuses just the named lines that are inside a saved record, and that a correction keeps seconds.
- **Merging and adding:** the order of different exports' messages, and that adding them one at a
  time gives as many as one run. So is that the saved records give a date order just when they show
  one, and are the same ones that the export is then added to.
- **The command:** reading its options, that all of a chat's exports become one conversation and
  only `--add-to` joins others, and that a run which would lose nothing does save. So are its files'
  names, the lines and numbers that it reports, `pasted_lines`, the keepsake's days and times, and
  counting a keepsake's entries.
- **Hard conditions:** saves that are interrupted, two runs at once, exports of 100,000 messages,
  and adding to 200,000 records.
