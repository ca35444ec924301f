# Reviews

## 2027-01-08, at e0996d9

One bug was found, and only data from an early version shows it. None was found starting from an empty folder.

### What was tried

All of it was on the built server.

- Some 2,900 generated camps of four staggered sheets, with 19,000 adjustments among take-backs, disputes, saves and legends. Each was then published, and its map was compared with the drafts by area, unit and credit. Gaps and overlaps were compared with a count of sample points.
- Odd drawings and bodies, and control characters and markup in notes. The picture stayed valid XML, but it was read as text and not looked at.
- Strangers and other pairs, repeated requests, six writers at once, and restarts after a kill.
- Camps of 100 sheets with 5,000 points each, an edge with 2,498 differences, and 19,600 crossings in one drawing. No reply took 2 s.
- Opening data that an earlier version saved.

Below, West is x 0 to 100 and East is x 100 to 200, both y 0 to 100, and the limit is 10.

### Bug: an upgrade can drop a dispute from a released map

- **Input.** On the build of d3592d7, West is all "limestone" with a fault from [100,20] to [100,60], and East is all "marble". The instructor disputes their one difference, 0 to 100, publishes both and releases the map, which has that dispute. Stop the server, start the present build on the same data, and `GET /camps/:id/map`.
- **Right answer.** The map still has the dispute and its note. Neither pair has redrawn, and SPEC.md says that adjoining published sheets agree or show a marked dispute.
- **What it did.** It gave 200, with limestone against marble and `"disputes": []`. Both sheets stayed published, and their edge had `"is_settled": false`. The instructor can dispute it again, but nothing in the map tells them to.
- **Reach.** It takes data saved before 6f01141, and a fault that lies along the edge. That commit's message expects the lapse, and README.md says that old rows aren't checked, but no user is told that a dispute can go.

### For the owner to decide

Each of these was seen, and could be what's wanted.

1. **Should a fault be moved across another without a word?** West has faults [0,40]–[100,40] and [90,41]–[90,70], and East has one that ends at [100,46]. The adjustment is accepted, and the map shows West's faults crossing, though the pair drew them apart. Taking back does the same, although README.md says that it's refused "if a line would run into another". With faults [100,80]–[80,100] and [93,90]–[97,90], slide the first one's ends to [100,70] and [88,100], and take back the east edge. The reply is 200, and the faults cross.
2. **Should a line within one unit stop an adjustment?** West has shale up to y = 40, and two outlines of limestone that meet at y = 42. East is published, with its contact at 46. The edge shows nothing at 42 and offers to move 40 to 46, but accepting gets `would_tangle`. The pair has to redraw, or East has to be unpublished.
3. **Should a sheet with the wrong bounds be there for good?** After one save, even of a blank drawing, deleting it gets `has_draft`, and a new sheet on any of its ground gets `ground_taken`. The only way out is a new camp.
4. **Should a new pair get the credit for the last pair's drawing?** Ann draws a sheet, and the instructor gives it to Bo and publishes it unchanged. The map credits Bo alone.
5. **Should a dispute's note be lost on the way to taking back?** Dispute a contact, adjust it, dispute a fault elsewhere on that edge, and take back. The contact differs as before, but its dispute and note are gone. NOTES.md's third open question covers this.
6. **Should one pair be able to hold up taking back?** After an adjustment, East saves an unfinished drawing. West's move can't be taken back (`incomplete_sheet`), and it still stops the limit from being lowered, until East finishes or West saves again. The ticket asks for that refusal.
7. **Should nearby disputes be told apart in the picture?** On a map 10 km wide, two disputes 20 m apart get discs of radius 10 whose centers are 1.8 apart, so the second covers the first one's number. Both captions are there.

## 2027-01-08, at eb95191

A second review of the same code, which looked where the first didn't. It found two more bugs, both from an empty folder.

### What was tried

All of it was on the built server.

- Odd account names, malformed bodies, misspelled fields, three pages of camps, and a save repeated with its `Idempotency-Key` after its student had lost the sheet.
- Some 4,700 generated camps of triangle meshes, in uneven layouts with missing sheets, and up to 20,000 km wide. Each map's areas and credits matched a flood fill. None of their 57,000 unfinished drafts was refused or crashed it.
- 3,000 edges built from a known answer, with each contact and fault displaced within the limit. Every difference was `slightly_displaced`, and taking back always restored the first reply. Adjusting failed only where a fault and a contact shared a point.
- Thirty simultaneous saves, reads, adjustments and pictures of 5,000-point drawings, which all succeeded within 10 s. A map of 90 sheets with 32,200 disputes took 2 s to draw.
- A second server on the same data, and each data file cut short, damaged or removed. The server either refused to start or still had the last save.

There was no browser here, so the picture has still not been looked at. The sheets and the limit below are as in the first review.

### Bug: a student who joins with an email address can't be given a sheet

- **Input.** `POST /join` with the name `ann@uni.edu`, which gets 200 and a token. The instructor then adds a sheet with `"pair": ["ann@uni.edu"]`, or sets that pair on a sheet.
- **Right answer.** She gets the sheet, since NOTES.md says that an instructor "may give a sheet to any account by name". If such names aren't wanted, joining should refuse them and say why.
- **What it did.** Both routes gave 422 `unknown_student`, "pair[0] hasn't joined". Yet she can log in and start a camp, and joining again gets 409 `taken`. Nothing tells her or the instructor that she has to join under another name. `ann@camp` fails too, while `@ann` and `ann.lee` work.

### Bug: a fault that an adjustment has joined is paired with its neighbor

- **Input.** Both sheets have "shale" south of y = 40 and "limestone" north of it. West has faults along y = 42 and 44, and East has one along y = 45. The instructor adjusts 44 to 45 with `move_only` `first`, which joins those two at 45. East then saves with its contact at 50, and faults along 45 and 48.
- **Right answer.** The faults at 45 stay together, and those at 42 and 48 are unmatched, as they are if East leaves its contact at 40. NOTES.md says that a joined fault "stays matched with itself, and isn't paired with its neighbors instead".
- **What it did.** It gave one `slightly_displaced` from 40 to 50, which pairs West's 42 with East's 45, and West's 45 with East's 48. Accepting it gave 200 and left no difference, with faults at 43 and 46. So the join was undone, and two unmatched faults went with no dispute.

### For the owner to decide

Each of these was seen, and could be what's wanted.

1. **Should every slight displacement be adjustable?** Both sheets have shale, limestone and marble from south to north. West's contacts are at 40 and 45 and its faults at 40 and 46. East's contacts are at 43 and 48 and its faults at 45 and 48. That's one `slightly_displaced`, but accepting gets `not_adjustable`, "no allowed move removes that difference", with or without `move_only`. Sliding East's 43 and 45 to 40, and West's 45 and 46 to 48, would remove it within the limit. A pair has to redraw, or it's disputed.
2. **Should faults and sheets' names show on a dark unit?** Both are always black, so on a unit colored `#000000` they can't be seen. Only symbols turn white.
3. **Should a sheet's name stay inside its sheet in the picture?** In a row of eight sheets, each is 112 pixels wide. "Little Poleta Folds Southeast" is printed on one line at the usual size, which would run into the next sheet's name, or off the page from the last sheet. The captions have the whole names.
