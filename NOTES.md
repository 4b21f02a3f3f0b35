# Notes

## Open questions
- The spec asks for a server, and gives no protocol. A school needs something that speaks it, so the project has the school's program too.
- The spec doesn't say who may ask for a repair. Anyone who can reach the server may, and can download the whole file that way. The school trusts the server that it names.
- The spec doesn't say what follows a final check that fails. The school is told, and can run the repair again. A download of everything isn't started, since the likeliest cause is the school's own disk.

## Rules that must always hold
1. A block of mine is taken for good only if a check that included it matched.
2. Every check that didn't match has one of its blocks replaced before my repair ends.
3. However bad my copy is, the questions stop within a fixed number of rounds, and I just download the rest.
4. I'm never asked questions that cost more than downloading the blocks in doubt.
5. I'm told that my copy is good only if all of it, as it's saved, passes the whole-file check.
6. A repair never makes my copy worse, even if it's cut off, or the server's file is changed meanwhile.
