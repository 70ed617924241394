# chatkeep

Reads the chat exports of a shared phone, and writes uniform message records and a keepsake for each
conversation. SPEC.md has the brief, and NOTES.md the rules.
