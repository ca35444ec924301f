# Notes

## Rules that must always hold
1. Two published sheets that adjoin agree all along their shared edge, on rock units and on faults, except where the map shows a marked dispute. Words for one unit of the legend agree, and no change of legend breaks this rule. No map shows published neighbors that differ without a marked dispute, whichever version saved them.
2. No adjustment leaves a point further than the instructor's limit from where its students drew it, however many are accepted. Every point stays on whole meters.
3. Until the class map is released, I see nothing of another pair's drawing but the edge that we share, and whether it's ready to compare. If it's blank, or has a gap or an overlap anywhere, I get the same `incomplete_sheet` in place of the edge. The edge includes how far its points can still be adjusted, and its disputes. I don't learn that their sheet has unlisted words away from that edge.
4. A published sheet has no gap and no overlap, and its drawing and its pair don't change while it's published.
5. Only my partner and I draw on our sheet, and neither of us overwrites the other unawares. Only our instructor sets the legend, adjusts, takes adjustments back, disputes, publishes and releases.
6. The class map shows each piece of published ground once, as the unit that its pair named, and credits that pair. In a camp with a legend, that's exactly one of its units: the one that the pair's word stands for.
7. A change of legend changes no draft, moves no point and ends no dispute.
8. Taking back one edge's adjustments leaves those on every other edge as they were, even on the same side of the sheet.
9. A point that goes back is exactly where its pair drew it.
10. A request that's refused changes nothing.
11. No adjustment or taking back makes two faults meet that their pair drew apart, and no adjustment parts what an earlier one joined.
12. Any name that joining accepts can be given a sheet.

## Other rules
These are the ones that neither SPEC.md nor README.md gives.

### Sheets and drawings
- An instructor may give a sheet to any account by name, and may change its pair while it's unpublished. A student may have several sheets.
- Sheets that touch only at a corner aren't neighbors, and areas that touch only at a point aren't merged.
- An outline encloses one piece of ground. It may touch itself or its holes only where both lines have a point. A drawing that breaks this, or leaves its sheet, isn't saved.
- The outline of a gap or an overlap is rounded to whole meters, but its area isn't.

### Differences
- Each edge is compared alone. So a fault through the point where four sheets meet needs four disputes, and a contact that's displaced across the end of an edge can't be adjusted.
- A fault meets an edge wherever it touches it, even at the edge's very end. One that lies along an edge has to do so on both sheets, whatever points each pair drew it with.
- A displaced contact or fault that touches or lies in a different identification is part of that one difference.
- A difference's id changes with the symbols that it shows. A dispute keeps its id whatever the legend does.

### Adjustments
- An adjustment never moves a point that's at the edge's end, nor slides the end of a fault that lies along the edge past another of that sheet's fault points. All the lines at one point move together, and each bends at the nearest point where another line meets it.
- A contact or a fault is joined while both sheets have one at a point that an adjustment has moved either to. It stays matched with itself, whatever is displaced around it. If that leaves others in its difference with no partner, the difference is an `unmatched_fault`, or for contacts a `different_identification`. A join isn't moved along with another line at its point, even if the legend hides it: the other sheet moves instead, if it can.
- An adjustment is offered even if accepting it would tangle a sheet. A fault may be slid across a contact, or across itself. Faults that an earlier version's moves made meet stay so, and hold up no other move.
- A fault can be slid to the edge's end to meet one that's there, and then meets the next edge too. It still goes back with the edge where its point was drawn.
- When a pair saves again, their neighbor keeps its adjustments until the instructor takes back that edge's. If taking back would tangle a sheet, the instructor takes back its other edge first, or else the pair saves again.
- The limit can't be lowered below a move that stands.

### Disputes
- A dispute records its stretch in the pairs' own words, whatever the legend is. So it lapses if a pair changes to another word for the same unit, or if an adjustment changes that stretch. Taking back can bring it back, as redrawing can.
- A dispute is hidden only if the legend makes the sheets agree on all of its stretch, faults included, and otherwise all of it is shown. A hidden one can't be withdrawn or replaced, and counts toward the edge's 200. An earlier version's dispute is shown like any other, even over a fault's points that no longer make the sheets differ.
- A withdrawn dispute never comes back. A lapsed one is gone for good only if another is marked on any of its stretch, ends included, or the edge's 200 needs its place, so it never causes a refusal. The one that was marked first gives up its place first. Rewording marks a dispute anew, and an earlier version's count as marked in order along the edge.

### The legend and the map
- A unit may repeat its own words, and units may share a color.
- Only published neighbors hold a sheet back. Sheets can be published and unpublished after the release, the release can be taken back, and an unpublished draft stays private throughout.
- The picture prints symbols on its areas only if there's a legend. A symbol is printed smaller if it wouldn't fit, is white on a dark color, and keeps off faults, sheets' names and disputes' discs where it can.
