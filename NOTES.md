# Notes

## Open questions
- **Is "release" the same as publishing a sheet?** Taken as two steps. The instructor publishes sheets one at a time, and then releases the class map, so a pair that finishes early can't be copied.
- **Who may see a released map?** Taken as the camp's instructor and students, since it has students' names on it.
- **Who is an instructor?** Anyone may join and start a camp, and is that camp's instructor. They may give a sheet to any account by name, without its consent.

## Rules that must always hold
1. Two published sheets that adjoin agree all along their shared edge, on rock units and on faults, except where the map shows a marked dispute.
2. No adjustment leaves a point further than the instructor's limit from where its students drew it, however many are accepted. Every point stays on whole meters.
3. Until the class map is released, I see nothing of another pair's drawing but the edge that we share.
4. A published sheet has no gap and no overlap, and doesn't change while it's published.
5. Only my partner and I draw on our sheet, and neither of us overwrites the other unawares. Only our instructor adjusts, disputes, publishes and releases.
6. The class map shows each piece of published ground once, as the unit that its pair named, and credits that pair.
