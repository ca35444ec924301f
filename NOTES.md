# Notes

## Open questions
- **Is "release" the same as publishing a sheet?** Taken as two steps. The instructor publishes sheets one at a time, and then releases the class map, so a pair that finishes early can't be copied.
- **Who may see a released map?** Taken as the camp's instructor and students, since it has students' names on it.
- **Who is an instructor?** Anyone may join and start a camp, and is that camp's instructor. They may give a sheet to any account by name, without its consent.
- **Is there a shared legend?** Taken as no. Students name their own units, and names are compared exactly, since `Tr` and `TR` can be different units. A misspelling shows up as a different identification, and so does an accent that's encoded another way, though the names look alike.
- **Should an adjustment be undone when its reason has gone?** Taken as no. If contacts at 40 and 48 meet at 44, and the second pair then redraws theirs at 40, the first sheet stays at 44, and they're offered 42. Only the first pair can undo that, by saving again. The instructor could have an undo instead.
- **Should a line near a corner be compared across it?** Taken as no, since each edge is compared alone. So a fault through the point where four sheets meet needs four disputes. And a contact that two sheets put 2 m either side of where one edge gives way to the next is two different identifications, which can't be adjusted.
- **How much may a stranger store?** Anyone may join and start 50 camps, and a camp of the largest drawings takes about 170 MB of memory. So one account could fill the server. Sign-up could be by invitation, or accounts could have a quota.

## Rules that must always hold
1. Two published sheets that adjoin agree all along their shared edge, on rock units and on faults, except where the map shows a marked dispute.
2. No adjustment leaves a point further than the instructor's limit from where its students drew it, however many are accepted. Every point stays on whole meters.
3. Until the class map is released, I see nothing of another pair's drawing but the edge that we share, and whether it's ready to compare. If it's blank, or has a gap or an overlap anywhere, I get the same `incomplete_sheet` in place of the edge. The edge includes how far its points can still be adjusted, and its disputes.
4. A published sheet has no gap and no overlap, and its drawing and its pair don't change while it's published.
5. Only my partner and I draw on our sheet, and neither of us overwrites the other unawares. Only our instructor adjusts, disputes, publishes and releases.
6. The class map shows each piece of published ground once, as the unit that its pair named, and credits that pair.

## Other rules
- A "pair" is one to three students, so that an odd class fits. A student may have several sheets. The pair can be changed while the sheet is unpublished, and the credit goes to the current pair.
- A sheet's bounds never change, and it can be deleted only until someone draws on it. Camps and accounts aren't deleted.
- Sheets that touch only at a corner aren't neighbors, and areas that touch only at a point aren't joined.
- An outline encloses one piece of ground. It may touch itself or its holes only where both lines have a point. A drawing that breaks this, or leaves its sheet, isn't saved.
- The outline of a gap or an overlap is rounded to whole meters, but its area isn't.
- A fault meets an edge wherever it touches it, even at the edge's very end. One that lies along an edge has to do so on both sheets, whatever points each pair drew it with.
- A displaced contact or fault that touches or lies in a different identification is part of that one difference.
- An adjustment only slides points along the shared edge, and never moves one that's at the edge's end. A fault and a contact at the same point move together.
- A contact or a fault that an adjustment has joined stays matched with itself, and isn't paired with its neighbors instead.
- The end of a fault that lies along an edge isn't slid past another of that sheet's fault points.
- A fault can be slid to the edge's end to meet one that's there. It then meets the next edge too.
- A line whose end is slid bends at the nearest point where another line meets it.
- An offered adjustment is still refused if a moved contact would run into another.
- Saving a draft undoes that sheet's adjustments. The neighbor keeps its own.
- The limit can't be lowered below a move that stands.
- A dispute stands only while both sheets say what they said on its stretch when it was marked. It can't be withdrawn while two published sheets need it.
- Only published neighbors hold a sheet back. Sheets can be published and unpublished after the release, the release can be taken back, and an unpublished draft stays private throughout.
