# Notes

## Open questions
- SPEC.md names no archive or mirror. The archive is taken to speak the Wayback Machine's protocol, and the mirror to be a tree of ordinary folder listings.
- SPEC.md doesn't say what, beyond a name, makes a mirror file the right one, or how to tell that a domain changed hands.

## Rules that must always hold
1. Each address uses the acceptable capture closest to the target date, and the earlier one wins a tie.
2. Nothing from after the domain changed hands is passed off as ours.
3. No parked page, error page or cut-off download is saved as the real thing.
4. A mirror file is never accepted on its name alone.
5. Every rewritten link leads to a saved file or a labeled gap.
6. Every saved file has its true source and date on record.
7. A bad day on the network or the disk never leaves a folder that only looks finished, and nothing of ours is overwritten.
