# The Same Room Twice

Merges two hotel suppliers' offers for one stay into comparable full prices. SPEC.md has the brief,
and NOTES.md has the rules.
