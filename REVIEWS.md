# Reviews

## 2027-01-07, of 33c368c

Five bugs, of which four involve late messages. None lost any text, and nothing panicked.

**Tried,** all through the built program:

- 3,000 random chats with late and repeated messages, as up to three overlapping exports in three
  styles. They were saved, split in stages, added in a random order and added again, and compared
  with what was said.
- Odd `--split` values and file names, CR LF and a byte-order mark, an export twice in one file,
  markup in a message, links, a pipe, the command's own output as input, and records cut short.
- 20 runs adding at once, and corrections killed partway. Both ended with the right records.
- 180,000 messages take 1 s as one export, 4 s as 60 and 14 s as 260, and about twice that to
  correct. 1,000 `--split` options on 100,000 messages take 2 s.

### Bugs

Each example starts with no `o` folder. `$F` is `Discussion WhatsApp avec Awa.txt`:

    13/03/2024 18:40 - Maison: Tu es là ?
    12/03/2024 21:15 - Awa: Je pars à Thiès
    13/03/2024 11:02 - Awa: Bien arrivée
    13/03/2024 18:45 - Maison: Waaw

`$G` is a copy of it, `Discussion WhatsApp avec Awa (1).txt`. `$E` is the same chat in English,
`WhatsApp Chat with Awa.txt`:

    3/13/24, 6:40 PM - Maison: Tu es là ?
    3/12/24, 9:15 PM - Awa: Je pars à Thiès
    3/13/24, 11:02 AM - Awa: Bien arrivée
    3/13/24, 6:45 PM - Maison: Waaw

**1. `--add --split` can save a line that's inside a saved record a second time, with no warning.**

    tmp/main --out o --add "$F" --split "$F:3"
    tmp/main --out o --add "$F" --split "$F:2"

- Right: the second run exits with 1 and changes nothing. Line 2 is inside a saved record, and
  README.md says that `--add` and `--add-to` "refuse a line that's inside one".
- Seen: `added 2 records, making 5`, and exit 0. The keepsake has each of lines 1 to 3 twice. The
  correction, `--out o "$F" --split "$F:2-3"`, is then refused for `2 records that these exports
  lack`.
- It also happens after a change of language: `--add "$F"`, and then `--add "$E" --split "$E:2-3"`,
  adds 3 records. And it happens if the saved export had only lines 1 and 2, and the whole one is
  added with line 2 named.

**2. After a change of language, adding an export again without its `--split` adds a duplicate.**

    tmp/main --out o --add "$F" --split "$F:2-3"
    tmp/main --out o --add "$E" --split "$E:2-3"
    tmp/main --out o --add "$E"

- Right: the last run adds 0 records. NOTES.md says "An export adds nothing if it's added again
  without its `--split` (rule 11)".
- Seen: `added 1 record, making 5`, and exit 0. "Tu es là ?" is there twice, and Awa's words are
  back under Maison's name.
- It's enough for the French export to have just line 1, and no `--split`. Then the correction, with
  both exports and `--split "$E:2-3"`, is refused too.

**3. A correction is refused for records "that these exports lack", when they lack nothing.**

    tmp/main --out o "$F" "$G" --split "$F:2-3"
    tmp/main --out o "$F" "$G" --split "$F:2-3" --split "$G:2"

- Right: the second run saves 5 records, as it does in an empty folder. It has the same exports,
  repeats the earlier `--split` and names one more line, so the ticket says that it "should correct
  the saved conversation".
- Seen: exit 1, with `2 records that these exports lack. Give the earlier exports too`.
- Naming every late line doesn't always get past it. Let `$F` be line 1 and then
  `13/03/2024 11:02 - Awa: <Médias omis>` twice, and `$G` its first two lines. Save both with
  `--split "$F:2"`. The rerun with `--split "$F:2-3" --split "$G:2"` should give 3 records, and is
  refused.

**4. A late message can put messages that were on time out of order.** Put the notice
`13/03/2024 18:41 - Votre code de sécurité avec Awa a changé.` after line 1 of `$F`. The export from
before the phone was cleared is `old/$F`:

    12/03/2024 22:00 - Maison: Bonne nuit
    13/03/2024 08:00 - Maison: Bonjour

    tmp/main --out o --add "old/$F"
    tmp/main --out o --add "$F"

- Right: "Bonne nuit" and "Bonjour" come before "Tu es là ?", as they do without the notice and with
  `--split`. All three were on time, and NOTES.md places a late message by the one it came after.
- Seen: the conversation opens with "Tu es là ?" of 13 March at 18:40. The older export's messages
  come after Awa's first one. One run with both exports does the same, and an iPhone's deleted
  message acts like the notice.
- It also happens with no notice. Add an export with just line 1, then `$G` with lines 2 and 3 split
  off, and then an old export with just "Bonjour". That lands between Awa's two messages, though one
  run with all three exports puts it first.

**5. A notice gets a made-up sender if its quotation has another inside it.**

    13/03/2024 10:00 - Awa a changé le sujet en « Famille "Diop" : Tabaski »

- Right: a notice with no sender. Its first ": " is inside a quotation, neither of README.md's two
  limits covers it, and rule 5 says that nobody is named unless the header names them.
- Seen: the message `Tabaski »`, from `Awa a changé le sujet en « Famille "Diop"`. The same goes for
  `Awa changed the subject to "Famille “Diop”: Tabaski"`.

### For the owner to decide

README.md or NOTES.md names each of these gaps. I tried them, and they could hurt.

1. **Should the monthly routine be able to correct a late message?** `--add "$F"`, and then the same
   with `--split "$F:2-3"`, is refused (open question 1). The correction needs every earlier export,
   and the routine says that adding doesn't need those. If a renamed group was added by `--add-to`,
   doing as the error says is refused too, and saves a second conversation under the new name. The
   files have to be renamed first, which nothing tells you.
2. **Should a split be remembered?** Add `$F` with `--split "$F:2-3"`, and don't clear the phone.
   Next month's longer export, added as usual, puts Awa's words under Maison's name again, with
   exit 0. If it overwrote the earlier file, a rerun of it with `--split` is then refused.
3. **Should one last line be able to decide the date order?** Take three messages on 05/03/2024, of
   which the last ends with a pasted `10/01/2024 08:00 - Ibou: Jërëjëf`. They're saved as
   `month first, 2024-05-03 to 2024-10-01`, with exit 0 and no line listed as pasted. Every date is
   wrong. Spread over three days, the same messages are reported as undecidable.
4. **Should one saved message be able to decide it?** With `02/04/2024 10:00 - Awa: Waaw` saved day
   first, add a month-first export with that same line and one on 02/05. It isn't refused, as
   README.md's limit says, but read `day first (as saved)`, so its "Waaw" is taken for the saved one.
5. **Should a change of style within a file be reported?** After French lines of 13 and 20 March,
   `4/5/24, 9:05 AM` is saved as 4 May, with exit 0. Lines in an unknown clock, such as
   `14/03/2024, 9:05 da manhã - Maam: …`, go under the sender before them. The report doesn't list
   them, and `--split` can't name them.
6. **Should there be a way to say that a line isn't a message?** On 13 March at 10:00, Awa types a
   line `14/03/2024 16:00 - Maam: baptême`. It becomes a message from Maam, and holds the replies of
   15:00 and 20:00. `--split` can free the replies, but can't take that record away.
7. **Should an iPhone's attachments match across languages?** `<pièce jointe : 12-PHOTO.jpg>` and
   `<attached: 12-PHOTO.jpg>` aren't in README.md's table, so the photo is saved twice, despite
   rule 9.
