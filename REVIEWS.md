# Reviews

## 2027-01-07, of 33c368c

Five bugs, of which four involve late messages. None lost any text, and nothing panicked.

**Tried,** all through the built program:

- 3,000 random chats with late and repeated messages, as up to three overlapping exports in three
  styles. They were saved, split in stages, added in a random order and added again, and compared
  with what was said.
- Odd `--split` values and file names, CR LF and a byte-order mark, an export twice in one file,
  markup in a message, links, a pipe, the command's own output as input, and records cut short.
- 20 runs adding at once, and corrections killed partway. Both ended with the right records.
- 180,000 messages take 1 s as one export, 4 s as 60 and 14 s as 260, and about twice that to
  correct. 1,000 `--split` options on 100,000 messages take 2 s.

### Bugs

Each example starts with no `o` folder. `$F` is `Discussion WhatsApp avec Awa.txt`:

    13/03/2024 18:40 - Maison: Tu es là ?
    12/03/2024 21:15 - Awa: Je pars à Thiès
    13/03/2024 11:02 - Awa: Bien arrivée
    13/03/2024 18:45 - Maison: Waaw

`$G` is a copy of it, `Discussion WhatsApp avec Awa (1).txt`. `$E` is the same chat in English,
`WhatsApp Chat with Awa.txt`:

    3/13/24, 6:40 PM - Maison: Tu es là ?
    3/12/24, 9:15 PM - Awa: Je pars à Thiès
    3/13/24, 11:02 AM - Awa: Bien arrivée
    3/13/24, 6:45 PM - Maison: Waaw

**1. `--add --split` can save a line that's inside a saved record a second time, with no warning.**

    tmp/main --out o --add "$F" --split "$F:3"
    tmp/main --out o --add "$F" --split "$F:2"

- Right: the second run exits with 1 and changes nothing. Line 2 is inside a saved record, and
  README.md says that `--add` and `--add-to` "refuse a line that's inside one".
- Seen: `added 2 records, making 5`, and exit 0. The keepsake has each of lines 1 to 3 twice. The
  correction, `--out o "$F" --split "$F:2-3"`, is then refused for `2 records that these exports
  lack`.
- It also happens after a change of language: `--add "$F"`, and then `--add "$E" --split "$E:2-3"`,
  adds 3 records. And it happens if the saved export had only lines 1 and 2, and the whole one is
  added with line 2 named.

**2. After a change of language, adding an export again without its `--split` adds a duplicate.**

    tmp/main --out o --add "$F" --split "$F:2-3"
    tmp/main --out o --add "$E" --split "$E:2-3"
    tmp/main --out o --add "$E"

- Right: the last run adds 0 records. NOTES.md says "An export adds nothing if it's added again
  without its `--split` (rule 11)".
- Seen: `added 1 record, making 5`, and exit 0. "Tu es là ?" is there twice, and Awa's words are
  back under Maison's name.
- It's enough for the French export to have just line 1, and no `--split`. Then the correction, with
  both exports and `--split "$E:2-3"`, is refused too.

**3. A correction is refused for records "that these exports lack", when they lack nothing.**

    tmp/main --out o "$F" "$G" --split "$F:2-3"
    tmp/main --out o "$F" "$G" --split "$F:2-3" --split "$G:2"

- Right: the second run saves 5 records, as it does in an empty folder. It has the same exports,
  repeats the earlier `--split` and names one more line, so the ticket says that it "should correct
  the saved conversation".
- Seen: exit 1, with `2 records that these exports lack. Give the earlier exports too`.
- Naming every late line doesn't always get past it. Let `$F` be line 1 and then
  `13/03/2024 11:02 - Awa: <Médias omis>` twice, and `$G` its first two lines. Save both with
  `--split "$F:2"`. The rerun with `--split "$F:2-3" --split "$G:2"` should give 3 records, and is
  refused.

**4. A late message can put messages that were on time out of order.** Put the notice
`13/03/2024 18:41 - Votre code de sécurité avec Awa a changé.` after line 1 of `$F`. The export from
before the phone was cleared is `old/$F`:

    12/03/2024 22:00 - Maison: Bonne nuit
    13/03/2024 08:00 - Maison: Bonjour

    tmp/main --out o --add "old/$F"
    tmp/main --out o --add "$F"

- Right: "Bonne nuit" and "Bonjour" come before "Tu es là ?", as they do without the notice and with
  `--split`. All three were on time, and NOTES.md places a late message by the one it came after.
- Seen: the conversation opens with "Tu es là ?" of 13 March at 18:40. The older export's messages
  come after Awa's first one. One run with both exports does the same, and an iPhone's deleted
  message acts like the notice.
- It also happens with no notice. Add an export with just line 1, then `$G` with lines 2 and 3 split
  off, and then an old export with just "Bonjour". That lands between Awa's two messages, though one
  run with all three exports puts it first.

**5. A notice gets a made-up sender if its quotation has another inside it.**

    13/03/2024 10:00 - Awa a changé le sujet en « Famille "Diop" : Tabaski »

- Right: a notice with no sender. Its first ": " is inside a quotation, neither of README.md's two
  limits covers it, and rule 5 says that nobody is named unless the header names them.
- Seen: the message `Tabaski »`, from `Awa a changé le sujet en « Famille "Diop"`. The same goes for
  `Awa changed the subject to "Famille “Diop”: Tabaski"`.

### For the owner to decide

README.md or NOTES.md names each of these gaps. I tried them, and they could hurt.

1. **Should the monthly routine be able to correct a late message?** `--add "$F"`, and then the same
   with `--split "$F:2-3"`, is refused (open question 1). The correction needs every earlier export,
   and the routine says that adding doesn't need those. If a renamed group was added by `--add-to`,
   doing as the error says is refused too, and saves a second conversation under the new name. The
   files have to be renamed first, which nothing tells you.
2. **Should a split be remembered?** Add `$F` with `--split "$F:2-3"`, and don't clear the phone.
   Next month's longer export, added as usual, puts Awa's words under Maison's name again, with
   exit 0. If it overwrote the earlier file, a rerun of it with `--split` is then refused.
3. **Should one last line be able to decide the date order?** Take three messages on 05/03/2024, of
   which the last ends with a pasted `10/01/2024 08:00 - Ibou: Jërëjëf`. They're saved as
   `month first, 2024-05-03 to 2024-10-01`, with exit 0 and no line listed as pasted. Every date is
   wrong. Spread over three days, the same messages are reported as undecidable.
4. **Should one saved message be able to decide it?** With `02/04/2024 10:00 - Awa: Waaw` saved day
   first, add a month-first export with that same line and one on 02/05. It isn't refused, as
   README.md's limit says, but read `day first (as saved)`, so its "Waaw" is taken for the saved one.
5. **Should a change of style within a file be reported?** After French lines of 13 and 20 March,
   `4/5/24, 9:05 AM` is saved as 4 May, with exit 0. Lines in an unknown clock, such as
   `14/03/2024, 9:05 da manhã - Maam: …`, go under the sender before them. The report doesn't list
   them, and `--split` can't name them.
6. **Should there be a way to say that a line isn't a message?** On 13 March at 10:00, Awa types a
   line `14/03/2024 16:00 - Maam: baptême`. It becomes a message from Maam, and holds the replies of
   15:00 and 20:00. `--split` can free the replies, but can't take that record away.
7. **Should an iPhone's attachments match across languages?** `<pièce jointe : 12-PHOTO.jpg>` and
   `<attached: 12-PHOTO.jpg>` aren't in README.md's table, so the photo is saved twice, despite
   rule 9.

## 2027-01-07, a second review, of 084e6b8

Four more bugs, all small. Three put messages out of order, and one saves a chat as two. None lost
any text. The first gap for the owner is likelier to hurt than any of them. The code hasn't changed
since the review above, so its findings stand, and the numbers go on from there.

**Tried,** all through the built program, and mostly away from `--split`:

- About 12,000 random chats in three styles, with pastes, quotations, a late message, a first notice
  that's dated later, or typed dates. Only typed dates were ever misread (gaps 3 and 8).
- Odd chat names, including long ones and ones that aren't UTF-8, odd `--out` and `--add-to` values,
  years 0000 and 9999, control characters, preambles, unknown clocks and changes of order.
- 1,500 runs on records with a field or two damaged by hand, and saves that hit a limit on file
  size. Nothing panicked, and a second run finished the save. Private files stay private.
- A million messages take 7 s and 1 GB, and 10 s to add again. 2,000 chats in one run take 8 s, and
  a paste of 200,000 lines 0.2 s.

### Bugs

Each example starts with no `o` folder. `$F` is `Discussion WhatsApp avec Awa.txt`.

**6. An old export is added after later months, if it has the same preamble as one of them.** Let
`jan/$F`, `feb/$F` and `mar/$F` each have one message, such as `15/01/2024 10:00 - Awa: janvier`.
January's and March's begin with an empty line, or with the same note.

    tmp/main --out o --add "feb/$F"
    tmp/main --out o --add "mar/$F"
    tmp/main --out o --add "jan/$F"

- Right: January, February, March, as one run with all three gives. README.md says that an old
  export "can be added too", and the exports share no message.
- Seen: February, January, March, in the records and the keepsake, with exit 0.

**7. A chat whose name ends in a number in brackets is saved as two.** The group "Classe (6)" is
exported twice, and the second file gets a copy number.

    tmp/main --out o "WhatsApp Chat with Classe (6).txt" "WhatsApp Chat with Classe (6) (1).txt"

- Right: one conversation. NOTES.md says that exports named after the same chat are one, "with or
  without a copy number".
- Seen: `Classe.jsonl` and `Classe (6).jsonl`, each with one export's messages, and exit 0. Adding
  them one at a time does the same.

**8. A message that's three minutes late puts on-time messages out of order.** It's like bug 4, but
needs no notice and no `--split`. `old/$F` is `13/03/2024 18:41 - Maison: Tu viens ?`. The phone is
cleared, and `$F` is:

    13/03/2024 18:43 - Maison: Réponds-moi
    13/03/2024 18:40 - Awa: Salut

    tmp/main --out o "old/$F" "$F"

- Right: "Tu viens ?" comes first. Both of Maison's were on time, and NOTES.md places a late message
  "by the time of the message that it came after".
- Seen: 18:43, 18:40, 18:41. Adding them one at a time, the old one first, does the same.

**9. Adding an old export can put an answer before its question.** `$F` is
`[13/03/2024 18:40:50] Maison: Waaw`, and `old/$F` is:

    [13/03/2024 18:30:00] Awa: Salut
    [13/03/2024 18:40:05] Awa: Tu viens ?

    tmp/main --out o --add "$F"
    tmp/main --out o --add "old/$F"

- Right: "Salut", "Tu viens ?", "Waaw", as one run with both gives. The seconds show it, and
  NOTES.md says that in the same minute "the export that starts earlier" is first.
- Seen: "Salut", "Waaw", "Tu viens ?". A test expects saved records to come first in their minute,
  with headers that have no seconds, but neither README.md nor NOTES.md gives that rule.

### For the owner to decide

README.md or NOTES.md names each of these gaps. I tried them, and they could hurt.

8. **Should a typed list of dates be able to become messages?** This goes further than gap 6. The
   dates are weeks ahead, and `à 16h00` isn't how this phone writes a time:

       13/03/2024 10:00 - Awa: Tours de la tontine
       23/03/2024 à 16h00 - Awa: 10 000 F
       30/03/2024 à 16h00 - Ibou: 10 000 F
       06/04/2024 à 16h00 - Maam: 10 000 F
       13/03/2024 12:30 - Maison: Waaw
       20/03/2024 08:00 - Ibou: Jërëjëf

   Awa, Ibou and Maam each get a message that they never sent, and the two real replies go under
   Maam's name, with exit 0. `--split` frees the replies, but the three records stay. Of 911 random
   chats that were saved with a weekly list of 2 to 12 of the family's names, 605 were misread.
9. **Should a later export be able to put a typed date right?** An export ends with Awa's "Notez
   bien" and her line `20/03/2024 à 16h00 - Baptême chez Maam`, which becomes a notice. The next
   export also has a reply, and is read rightly. Adding it saves "Notez bien" twice and keeps the
   notice, and a rerun with it is refused.
10. **Should "Awa (2)" be added to "Awa" with no warning?** If they're two contacts, the monthly
    routine puts two private chats in one keepsake, with exit 0, even though the sender in the file
    is `Awa (2)`. Only redoing the conversation parts them again.
11. **Should saving a contact double her messages?** If the phone isn't cleared, the next export has
    `Awa` where the last had her number, and adding it saves all her earlier messages again. So does
    a photo that's `<Médias omis>` in one export and `IMG-1.jpg (fichier joint)` in the other, and
    an iPhone's marked `Regarde image absente` beside `Regarde image omitted`.
12. **Should a given order be obeyed when the calendar rules it out?** `--day-first` on an English
    export with one message a day from 3/10/24 to 3/30/24 saves 3 records, dated October to
    December, with the other 18 as pasted text and exit 0. The error for an order that changes
    partway suggests that option, and following it puts the later messages under one sender.
13. **Should rule 10 cover every unknown clock?** An export with headers such as
    `[18:40, 13/03/2024]`, `13 mars 2024 18:40 -` or `13/3/24 a las 18:40 -`, and one pasted French
    line, is saved under that line's name and date, with exit 0. NOTES.md's "begins with a date and
    a time" leaves those out, but the rule says "never". And headers from `24-03-13` to `24-03-31`
    are saved as 2013 to 2031, with `--year-first` refused.
14. **Should the family's own additions be dropped with no warning?** The command never says who
    held the phone, so someone may note that in a field of a record, or in the keepsake. The next
    `--add` removes both, even when it reports `added 0 records`.
