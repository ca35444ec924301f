# Notes

## Open questions
- **Which faults lay along an earlier version's dispute?** The first versions didn't record them, and their disputes read just like later ones that had none. Taken as those that each sheet has there when this version first starts, if its faults have the same points there, adjusted or as drawn, and otherwise as none. So a dispute that had lapsed only because a pair added a fault along it, with no new point on its stretch, stands again. One that had a fault along it, whose points were redrawn before the upgrade, doesn't come back.

## Rules that must always hold
1. Two published sheets that adjoin agree all along their shared edge, on rock units and on faults, except where the map shows a marked dispute. Words for one unit of the legend agree, and no change of legend breaks this rule. No map shows published neighbors that differ without a marked dispute, whichever version saved them.
2. No adjustment leaves a point further than the instructor's limit from where its students drew it, however many are accepted. Every point stays on whole meters.
3. Until the class map is released, I see nothing of another pair's drawing but the edge that we share, and whether it's ready to compare. If it's blank, or has a gap or an overlap anywhere, I get the same `incomplete_sheet` in place of the edge. The edge includes how far its points can still be adjusted, and its disputes. I don't learn that their sheet has unlisted words away from that edge.
4. A published sheet has no gap and no overlap, and its drawing and its pair don't change while it's published.
5. Only my partner and I draw on our sheet, and neither of us overwrites the other unawares. Only our instructor sets the legend, adjusts, takes adjustments back, disputes, publishes and releases.
6. The class map shows each piece of published ground once, as the unit that its pair named, and credits that pair. In a camp with a legend, that's exactly one of its units: the one that the pair's word stands for.
7. A change of legend changes no draft, moves no point and ends no dispute.
8. Taking back one edge's adjustments leaves those on every other edge as they were, even on the same side of the sheet.
9. A point that goes back is exactly where its pair drew it.
10. A request that's refused changes nothing.
11. No adjustment or taking back makes two faults meet that their pair drew apart, and no adjustment parts what an earlier one joined.
12. Anyone who joins from now on can be given a sheet by that name.

## Other rules
- Release is a second step after publishing, and the released map is for the camp's instructor and students.
- Anyone may join and start a camp, with no quota, and may give a sheet to any account by name.
- A name counts as an email address if it has an @ and doesn't begin with one. Joining with one gets 400 `bad_name`, and naming one in a pair gets `unknown_student`, each with a message that asks for another name. An account that already has one still logs in and keeps its camps.
- A "pair" is one to three students, so that an odd class fits. A student may have several sheets. The pair can be changed while the sheet is unpublished.
- A sheet's bounds never change, and it can be deleted only until someone draws on it. Camps and accounts aren't deleted.
- Sheets that touch only at a corner aren't neighbors, and areas that touch only at a point aren't joined.
- An outline encloses one piece of ground. It may touch itself or its holes only where both lines have a point. A drawing that breaks this, or leaves its sheet, isn't saved.
- The outline of a gap or an overlap is rounded to whole meters, but its area isn't.
- Each edge is compared alone. So a fault through the point where four sheets meet needs four disputes, and a contact that's displaced across the end of an edge can't be adjusted.
- A fault meets an edge wherever it touches it, even at the edge's very end. One that lies along an edge has to do so on both sheets, whatever points each pair drew it with.
- A displaced contact or fault that touches or lies in a different identification is part of that one difference.
- An adjustment only slides points along the shared edge, and never moves one that's at the edge's end. A fault and a contact at the same point move together.
- A contact or a fault is joined while both sheets have one at a point that an adjustment has moved either to. It stays matched with itself, whatever is displaced around it. If that leaves others in its difference with no partner, the difference is an `unmatched_fault`, or for contacts a `different_identification`.
- A join isn't moved along with another line at its point, even if the legend hides it. The other sheet moves instead, if it can.
- The end of a fault that lies along an edge isn't slid past another of that sheet's fault points.
- A fault can be slid to the edge's end to meet one that's there. It then meets the next edge too.
- A line whose end is slid bends at the nearest point where another line meets it.
- An adjustment is offered even if accepting it would tangle a sheet. A fault may be slid across a contact, or across itself. Faults that an earlier version's moves made meet stay as they are, and hold up no other move.
- Saving a draft undoes that sheet's adjustments. The neighbor keeps its own, until the instructor takes back that edge's.
- A published sheet with no move on an edge doesn't stop its neighbor's from going back.
- If taking back would tangle a sheet, the instructor takes back its other edge first, or else the pair saves again.
- A move belongs to the edge where its point was drawn. So a fault that was slid to an edge's end goes back with that edge, and then no longer meets the next.
- The limit can't be lowered below a move that stands.
- A dispute stands only while both sheets say what they said on its stretch when it was marked, in the pairs' own words. So it lapses if a pair changes to another word for the same unit. It can't be withdrawn while two published sheets need it.
- A dispute that an earlier version saved stands in the same way, even over a fault's points that no longer make the sheets differ.
- A dispute lapses when an adjustment changes its stretch, even if it was marked before the legend.
- A lapsed dispute comes back, with its note, when both sheets again say what they said there, whether by taking back or by redrawing. It's gone for good only if, while it's lapsed, another is marked on any of its stretch, ends included, or the edge's 200 needs its place. A withdrawn one never comes back.
- A lapsed dispute never causes a refusal. The one that was marked first gives up its place first, and rewording a dispute marks it anew. Those that an earlier version saved count as marked in order along the edge.
- If an early version published neighbors that differ with no dispute, their camp's map and picture get 409 `unsettled_edge`, which names both sheets, until each difference is disputed or one of the two is unpublished. Until then no dispute on that edge can be withdrawn, and no legend that leaves the difference can be set. Before release, students still get `not_released`.
- Only published neighbors hold a sheet back. Sheets can be published and unpublished after the release, the release can be taken back, and an unpublished draft stays private throughout.
- A word stands for a unit if it's exactly that unit's symbol, name or alias. No word stands for two units, but a unit may repeat its own words, and units may share a color.
- Words that only look alike are different words, such as `Tr` and `TR`, or an accent that's encoded in two ways.
- Unlisted words stop a sheet from being published, and a legend from being set while that sheet is published. They never stop saving or comparing.
- A dispute isn't shown while the legend makes the sheets agree on all of its stretch, faults included. If they differ on any of it, all of it is shown.
- A hidden dispute can't be withdrawn or replaced, and counts toward the edge's 200.
- A difference's id changes with the symbols that it shows. A dispute keeps its id whatever the legend does.
- The picture prints symbols on its areas only if there's a legend. A symbol is printed smaller if it wouldn't fit, is white on a dark color, and keeps off faults, sheets' names and disputes' discs where it can.
