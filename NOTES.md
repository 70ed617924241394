# Notes

## Open questions
- SPEC.md shows no export. The command reads the text that WhatsApp's "Export chat" writes on
  Android and iPhone. It has never been tried on the family's own files.
- Is an export undecidable when both date orders run forward, but one leaves shorter silences?
  01/03, 02/03, 03/03 could be three days running, or a tontine's monthly reminder. It is reported
  as undecidable, since a wrong date in a keepsake is worse than a question.

## Rules that must always hold
1. Nothing that we wrote is lost or changed: every accent, emoji and line break is kept.
2. All the dates of an export are read in one order.
3. If an export's date order can't be told, we are told so, and no date is made up.
4. An older message that someone pasted stays inside the message that they pasted it into, and an
   export with nothing pasted is split at every header.
5. Nobody is named as a sender unless the export's header names them. The command never guesses who
   was holding the phone.
6. Running the command again never costs us a message that it had already saved.
