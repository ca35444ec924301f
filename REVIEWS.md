# Reviews

## 2027-01-08, at e0996d9

One bug was found, and only data from an early version shows it. None was found starting from an empty folder.

### What was tried

All of it was on the built server.

- Some 2,900 generated camps of four staggered sheets, with 19,000 adjustments among take-backs, disputes, saves and legends. Each was then published, and its map was compared with the drafts by area, unit and credit. Gaps and overlaps were compared with a count of sample points.
- Odd drawings and bodies, and control characters and markup in notes. The picture stayed valid XML, but it was read as text and not looked at.
- Strangers and other pairs, repeated requests, six writers at once, and restarts after a kill.
- Camps of 100 sheets with 5,000 points each, an edge with 2,498 differences, and 19,600 crossings in one drawing. No reply took 2 s.
- Opening data that an earlier version saved.

Below, West is x 0 to 100 and East is x 100 to 200, both y 0 to 100, and the limit is 10.

### Bug: an upgrade can drop a dispute from a released map

- **Input.** On the build of d3592d7, West is all "limestone" with a fault from [100,20] to [100,60], and East is all "marble". The instructor disputes their one difference, 0 to 100, publishes both and releases the map, which has that dispute. Stop the server, start the present build on the same data, and `GET /camps/:id/map`.
- **Right answer.** The map still has the dispute and its note. Neither pair has redrawn, and SPEC.md says that adjoining published sheets agree or show a marked dispute.
- **What it did.** It gave 200, with limestone against marble and `"disputes": []`. Both sheets stayed published, and their edge had `"is_settled": false`. The instructor can dispute it again, but nothing in the map tells them to.
- **Reach.** It takes data saved before 6f01141, and a fault that lies along the edge. That commit's message expects the lapse, and README.md says that old rows aren't checked, but no user is told that a dispute can go.

### For the owner to decide

Each of these was seen, and could be what's wanted.

1. **Should a fault be moved across another without a word?** West has faults [0,40]–[100,40] and [90,41]–[90,70], and East has one that ends at [100,46]. The adjustment is accepted, and the map shows West's faults crossing, though the pair drew them apart. Taking back does the same, although README.md says that it's refused "if a line would run into another". With faults [100,80]–[80,100] and [93,90]–[97,90], slide the first one's ends to [100,70] and [88,100], and take back the east edge. The reply is 200, and the faults cross.
2. **Should a line within one unit stop an adjustment?** West has shale up to y = 40, and two outlines of limestone that meet at y = 42. East is published, with its contact at 46. The edge shows nothing at 42 and offers to move 40 to 46, but accepting gets `would_tangle`. The pair has to redraw, or East has to be unpublished.
3. **Should a sheet with the wrong bounds be there for good?** After one save, even of a blank drawing, deleting it gets `has_draft`, and a new sheet on any of its ground gets `ground_taken`. The only way out is a new camp.
4. **Should a new pair get the credit for the last pair's drawing?** Ann draws a sheet, and the instructor gives it to Bo and publishes it unchanged. The map credits Bo alone.
5. **Should a dispute's note be lost on the way to taking back?** Dispute a contact, adjust it, dispute a fault elsewhere on that edge, and take back. The contact differs as before, but its dispute and note are gone. NOTES.md's third open question covers this.
6. **Should one pair be able to hold up taking back?** After an adjustment, East saves an unfinished drawing. West's move can't be taken back (`incomplete_sheet`), and it still stops the limit from being lowered, until East finishes or West saves again. The ticket asks for that refusal.
7. **Should nearby disputes be told apart in the picture?** On a map 10 km wide, two disputes 20 m apart get discs of radius 10 whose centers are 1.8 apart, so the second covers the first one's number. Both captions are there.
