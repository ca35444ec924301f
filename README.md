# Map Sheets That Meet

At a geology field camp, each pair of students maps the rocks in one rectangle of countryside. Their maps seldom match where they meet. This HTTP service finds those mismatches, helps the instructor to settle them, and publishes the pairs' work as one class map that credits each pair.

## The words that it uses

- A **camp** is one class. Whoever starts it is its instructor.
- A **sheet** is one rectangle of ground, which the instructor gives to a **pair** of one to three students.
- A **draft** is the pair's private drawing of their sheet. It has outlines of rock **units**, such as shale, and **faults**, which are lines where the rock has broken. The outlines have to cover the sheet with no gap and no overlap before it can be published.
- A **contact** is a line where one unit ends and another begins.
- An **edge** is the line that two neighboring sheets share. A **difference** is a stretch of it where they don't say the same thing.
- An **adjustment** removes a small difference by sliding the ends of contacts or faults along the edge until they join. The instructor accepts each one, and sets the camp's **limit** on how far a point may move.
- A **dispute** is the instructor's note on a difference that's left open. It lets both sheets be published as they are, and it's marked on the map.
- The **legend** is the camp's list of units, with the words that pairs may use for each.
- The instructor **publishes** each sheet to put it on the class map, where neighboring areas of one unit are merged. Students see that map only once the instructor **releases** it.

## Running it

Run the service only on a trusted network. Anyone who can reach it may join and start camps, with no quota on what they store.

Build it with `stet build`, and start it by running `tmp/main`. It serves on 127.0.0.1:8080 and keeps its data in data/, unless you set `HOST`, `PORT` or `DATA`. To check it, run `stet prove` and `stet test --scripts`.

While it runs on an empty data folder, paste this into another shell. It needs curl and Python, and takes two sheets from nothing to a released map:

```sh
api() { curl -s -X "$2" "127.0.0.1:8080$3" -H "Authorization: Bearer $1" ${4:+--json "$4"}; }
field() { python3 -c "import json, sys; print(json.load(sys.stdin)$1)"; }
sign_up() { curl -s 127.0.0.1:8080/join -d "name=$1&password=a+long+password" | field '["token"]'; }
ida=$(sign_up ida); ann=$(sign_up ann); al=$(sign_up al); bo=$(sign_up bo); bea=$(sign_up bea)

camp=$(api $ida POST /camps '{"name": "Poleta", "limit": 10}' | field '["id"]')
west=$(api $ida POST /camps/$camp/sheets '{"name": "West", "pair": ["ann", "al"],
  "bounds": {"west": 0, "south": 0, "east": 100, "north": 100}}' | field '["id"]')
east=$(api $ida POST /camps/$camp/sheets '{"name": "East", "pair": ["bo", "bea"],
  "bounds": {"west": 100, "south": 0, "east": 200, "north": 100}}' | field '["id"]')

api $ida PUT /camps/$camp/legend '{"units": [
  {"symbol": "Cp", "name": "Poleta Limestone", "color": "#88bbee", "aliases": ["limestone", "lst"]},
  {"symbol": "Cc", "name": "Campito Shale", "color": "#99aa77", "aliases": ["shale"]}]}'

api $ann PUT /sheets/$west/draft '{"revision": 0, "drawing": {"outlines": [
  {"unit": "shale", "boundary": [[0,0], [100,0], [100,40], [0,30]]},
  {"unit": "limestone", "boundary": [[0,30], [100,40], [100,100], [0,100]]}],
  "faults": [[[20,90], [100,80]]]}}'
api $bo PUT /sheets/$east/draft '{"revision": 0, "drawing": {"outlines": [
  {"unit": "shale", "boundary": [[100,0], [200,0], [200,60], [100,46]]},
  {"unit": "lst", "boundary": [[100,46], [200,60], [200,100], [100,100]]}]}}'

# The contact is 6 m out, and only one pair saw the fault.
edge=/sheets/$west/edges/$east
contact=$(api $ida GET $edge | field '["differences"][0]["id"]')
fault=$(api $ida GET $edge | field '["differences"][1]["id"]')
api $ida POST $edge/adjustments '{"difference": "'$contact'"}'
api $ida POST $edge/disputes '{"difference": "'$fault'", "note": "Does the fault go on?"}'

api $ida POST /sheets/$west/publish '{"revision": 1}'
api $ida POST /sheets/$east/publish '{"revision": 1}'
api $ida PUT /camps/$camp/release '{"is_released": true}'
api $bo GET /camps/$camp/map
```

The last command prints the class map as JSON. It has two areas, which each cross both sheets and credit both pairs: 8,800 m² of `Cc` and 11,200 m² of `Cp`. Their contact now crosses the edge at [100,43], halfway between where the pairs drew it. The map also has West's fault, and one dispute at [100,80] with the note "Does the fault go on?". For the same map as a picture, ask for `map.svg` in place of `map`.

## Routes

A point is `[x, y]`, in whole meters east and north. A refusal is `{"error": code, "message": why}`.

| Route | Who | Body, or what it returns |
|-|-|-|
| `POST /join`, `POST /login` | anyone | `name`, `password`. Returns a bearer `token`, which `POST /logout` ends |
| `POST /camps` | any account, which becomes its instructor | `name`, `limit` in meters |
| `GET /camps` | any account | Its camps. Pass `next` as `?from=` for more |
| `GET /camps/:id` | the class | The sheets, with their pairs and neighbors |
| `PUT /camps/:id/limit` | instructor | `limit` |
| `PUT /camps/:id/legend` | instructor | `units`, youngest first, each with a `symbol`, `name`, `color` and optionally `aliases` |
| `GET /camps/:id/legend` | the class | `units` |
| `POST /camps/:id/sheets` | instructor | `name`, `bounds`, `pair` |
| `PUT /sheets/:id/pair` | instructor | `pair` |
| `DELETE /sheets/:id` | instructor | |
| `PUT /sheets/:id/draft` | its pair | The `revision` that it replaces, and a `drawing`. An outline may have `holes` |
| `GET /sheets/:id/draft` | its pair, instructor | The drawing, its `gaps` and `overlaps`, the adjustments' `moves`, and its `unlisted` words |
| `GET /sheets/:id/edges/:neighbor` | its pair, instructor | Both sides of the edge and their differences, once neither sheet has a gap or an overlap |
| `POST …/edges/:neighbor/adjustments` | instructor | `difference`, and optionally `move_only`: `first` or `second` |
| `DELETE …/edges/:neighbor/adjustments` | instructor | Takes back that edge's adjustments, and returns the edge |
| `POST …/edges/:neighbor/disputes` | instructor | `difference`, `note` |
| `DELETE …/edges/:neighbor/disputes/:id` | instructor | |
| `POST /sheets/:id/publish` | instructor | The `revision` that was reviewed |
| `POST /sheets/:id/unpublish` | instructor | |
| `PUT /camps/:id/release` | instructor | `is_released` |
| `GET /camps/:id/map`, `GET /camps/:id/map.svg` | instructor, and the class once released | Merged areas, faults, disputes, credits, and the `legend` of the units on it |

### Names

A name counts as an email address if it has an @ and doesn't begin with one. Joining with an address gets 400 `bad_name`, and naming one in a pair gets `unknown_student`. Both messages ask for another name.

### Edges

A gap or an overlap anywhere in either sheet turns the reply for their edge into `incomplete_sheet`. So a pair can learn that a neighbor isn't ready to compare, but not why.

On an edge, `first` is the sheet to the west or the south, and a position is the coordinate that varies along it. Each side has `runs` of units, the `faults` that have a point on the edge, and `faults_along`, the stretches where a fault lies on it. A difference is one of these:

| Kind | Meaning |
|-|-|
| `slightly_displaced` | The sheets have the same contacts and faults, no further apart than the limit |
| `far_displaced` | The sheets have the same contacts and faults, further apart than the limit. A fault or a thin bed that's so far out shows as two differences of the next kinds instead |
| `different_identification` | The sheets name different units |
| `unmatched_fault` | One sheet has a fault that the other doesn't |

### Adjustments

Only a slight displacement can be adjusted. The sheets meet halfway where they can, but a published one never moves. No adjustment parts a contact or a fault that an earlier one joined. When a pair saves their draft again, that undoes their sheet's adjustments.

An adjustment is refused (`would_tangle`) if a contact would run into another, or if two of a sheet's faults that were drawn apart would cross or touch. Moving just one of the sheets, with `move_only`, may get around that.

Taking back an edge's adjustments puts the points that were slid along it back where their pairs drew them, on both sheets. Their other edges keep their adjustments, and drawings and revisions don't change. It's refused, and neither sheet changes, if a published sheet would move (`published`), or if it would tangle a sheet in the same way while the other edges stay adjusted (`would_tangle`).

### Disputes

A dispute is always in one of three states:

- It's **shown** on the edge and the map while both sheets say what they said on its stretch when it was marked. It can't be withdrawn while two published sheets need it (`unsettled_edge`).
- It's **hidden** instead while the legend makes the sheets agree there, and comes back if a later legend parts them.
- It has **lapsed** if either sheet says something else there. It comes back with its note when both say the same as before, unless another dispute has taken its place.

### The legend

A word that a pair wrote stands for a unit if it's exactly that unit's symbol, name or alias. So `Tr` and `TR` are different words, as are two encodings of one accent. Drafts keep the pair's words, while edges and the map give the symbol. A word that stands for no unit is `unlisted`. It stops its sheet from being published, but never from being saved or compared. An empty legend is no legend, and then words are compared as they're written.

The legend can be replaced at any time, unless one word would stand for two units (`ambiguous_legend`), a published sheet would have an unlisted word (`unlisted_unit`), or published neighbors would differ with no dispute (`unsettled_edge`).

### Data from an earlier version

An earlier version's data is brought up to date when the server first starts on it, and that version may not open it afterwards. src/old_data.stet says which versions lacked what.

Such data may have published neighbors that differ with no dispute. That camp's map and picture then get 409 `unsettled_edge`, which names both sheets, until the instructor disputes each difference or unpublishes one of the two. Meanwhile no dispute on that edge can be withdrawn, and no legend that leaves the difference can be set. Before the release, students still get `not_released`.

An account that's already named by an email address still logs in and keeps its camps, but can't be given a sheet.

## Limits

Coordinates are within ±10,000,000. An instructor has up to 50 camps, a camp 100 sheets, a legend 100 units with 20 aliases each, a drawing 5,000 points, and an edge 200 disputes. A drawing whose outlines cross some 20,000 times is refused.

- A sheet's bounds never change, and once its pair has saved it can't be deleted, so check them first. Camps and accounts can't be deleted at all.
- The credit goes to the current pair, even for what an earlier pair drew.
- A slight displacement can still be refused, by a line within one unit or where a fault and a contact share a point. It's then redrawn or disputed.
- An edge's adjustments can't be taken back while either draft has a gap or an overlap. The other sheet's moves then stay, and can stop the limit from being lowered, until that draft is finished or the other pair saves again.
- In the picture, nearby disputes' discs can overlap, a long sheet name can run into the next or off the page, and faults and names don't show on a very dark unit.
- The first versions didn't record which faults lay along a dispute, so the upgrade has to guess for any old dispute that records none. It takes those that each sheet has there at that time, if its faults have the same points there, adjusted or as drawn, and otherwise takes none. So a dispute that had lapsed only because a pair added a fault along it, with no new point on its stretch, is shown again. One that had a fault along it, whose points were redrawn before the upgrade, doesn't come back.

## What's proved, and what's only tested

Each rule below says how far it's known to hold:

- **Proved** means that `stet prove` has shown it for every input.
- **Proved for every route** means that no sequence of requests breaks it, if the data folder was empty when this version first ran. Data from an earlier version may break it.
- **Checked** means that the server tests it as it runs. A change that fails the test isn't saved. Only the data that changed is tested, so what an earlier version saved isn't until it changes.
- **Only tested** means that `stet test` tries it on examples or on generated inputs.

The proofs rely on the store to keep what it's given, and on sign-in to say who's calling. It's only tested that a request is read as it was sent, and that the JSON and the picture are written correctly. It's also only tested that valid requests are accepted, since a server that refused everything would keep the rules for every route too. Simultaneous requests, crashes, and the largest camp and legend on the built server are only tested.

### Who may change what

**Only the pair draws on a sheet.**
- Proved for every route, and checked: Nobody else draws on it, and each new drawing has the next revision.
- Only tested: A save is refused if it names an old revision.

**Only the instructor runs the camp.**
- Proved for every route, and checked: Nobody else sets the legend, adjusts, takes adjustments back, disputes, publishes, releases or otherwise changes a camp. There are two exceptions. A pair undoes their own sheet's adjustments by saving again, and an earlier version's disputes can be brought up to date, which changes only their record of faults along the edge.

**An instructor has at most 50 camps.**
- Checked: No change leaves them with more.

**Whoever joins can be given a sheet.**
- Only tested: This is tried with generated names.

### Sheets and the class map

**No ground is on two sheets of a camp.**
- Proved for every route: No two overlap. Any two that share more than a point are neighbors, along exactly the line that they share.

**A published sheet is whole, and doesn't change.**
- Proved for every route, and checked: Its adjusted drawing passes the check for gaps and overlaps. Its drawing, its bounds and its pair stay as they are.
- Only tested: That check finds every gap and overlap.

**Published neighbors agree or show a dispute.**
- Proved for every route, and checked: Wherever the class map marks no dispute on their edge, both adjusted drawings name the same unit, and a fault that reaches the edge or lies along it is on both. Two words name the same unit if they're equal, or stand for one unit of the present legend. The check lets an edge that an earlier version left unsettled be disputed a step at a time.
- Proved, whichever version saved the data: A map that's served marks a dispute wherever published neighbors differ. That holds because every map is checked, and is refused otherwise.
- Only tested: The instructor can mend a map that's refused. The map has no other disputes, and has each one's note and both pairs' readings. Four generated sheets can be adjusted, disputed and published, and the map's areas then differ along an edge only in its disputes, whatever legends are tried.

**The map shows what the pairs drew.**
- Only tested: Its areas and faults match the adjusted drawings, and are merged and credited correctly, with the right unit. The picture is drawn correctly, with each symbol inside its area.

### Differences and adjustments

**No point is moved beyond the limit.**
- Proved for every route, and checked: An adjusted line has the points that the students drew, in order, each within the camp's present limit of where they drew it. Between two of them it may gain up to two bends, which lie on the line as it was drawn. Each outline keeps its unit.

**An adjustment removes its difference, and does no other harm.**
- Only tested: Each difference gets the right kind and the right adjustment. That only slides points along its edge, never moves one at the edge's end, removes its difference, and leaves that edge's other differences as they were. This is tried on all four sides, with sides that bend, and on two edges of one sheet.

**Faults stay apart, and joins stay joined.**
- Only tested: No adjustment or taking back makes two faults meet that were drawn apart. A join stays matched with itself, and isn't parted.

**Taking back undoes one edge's adjustments, and nothing else.**
- Proved, of each of the two sheets in its turn: Each point that was drawn between the edge's two ends is then exactly where it was drawn. Every other point keeps its move, including each one on an edge with another neighbor, even on the same side or where the two edges meet. The pair's drawing, its revision, the saved disputes and all other sheets stay as they were. A turn that's refused changes nothing.
- Only tested: Both sheets go back or neither does, along the edge that was asked for. It's refused for the right reasons.

### Disputes

**A dispute isn't lost by accident.**
- Proved, of the edge's list of disputes: Withdrawing one loses no other, even if that has lapsed or is hidden. Marking one loses none that the legend hides, and while the edge has fewer than 200, it loses none that's away from its stretch.
- Only tested: The routes save that list. The right lapsed dispute gives up its place, and a withdrawn one stays gone.

**A dispute is shown, hidden or lapsed at the right times.**
- Only tested: It lapses when either sheet changes what it says there, and comes back when they say it again. Taking back treats it as redrawing does. It's hidden just while the legend makes its sheets agree, and outlasts other disputes meanwhile. An earlier version's disputes behave like any other, which is also tried on a data folder that such a version wrote.

### The legend

**Each published word stands for one unit.**
- Proved for every route, and checked: In a camp with a legend, each word on a published sheet stands for exactly one unit.
- Proved for every route: Each area of that camp's map has the symbol of a unit in the map's legend.
- Proved: A legend is refused as ambiguous if one word stands for two of its units, and only then.
- Only tested: A draft's reply gives the right words as unlisted, and the map's legend has the right order and colors.

**Setting a legend changes nothing else.**
- Proved: It changes no draft, no point and no saved dispute, and nothing but that camp's legend. If it's refused, it changes nothing at all.

### What a student is shown

These proofs are about the functions in src/access.stet, through which the routes read. It's only tested that each route passes them the real caller, and that the routes which write give nothing away. Nothing covers how long a reply takes.

**Another pair's draft is private.**
- Proved: A whole draft goes only to its pair and their instructor. Another pair's draft makes no difference to the camps, legends and drafts that a student is shown, to edges with other sheets, or to a refusal of those or of an unreleased map. Disputes between two other pairs' sheets make no difference to what these functions give a student, except a released map.
- Only tested: No route shows a neighbor the inside of a sheet, the unshared part of its side, the adjustments and disputes on its other edges, its unlisted words, or why it isn't ready to compare.

**A neighbor sees only the shared edge.**
- Proved: That edge depends on three things in the other pair's draft: whether it's ready to compare, what it has at that edge in the pair's own words, and how its points there were adjusted. Along the shared stretch, an edge has just the units that are drawn there, and it has no fault from anywhere else.
- Only tested: It leaves out the units on the rest of the neighbor's side, and is shown in the legend's symbols.

**The map is for the class, once it's released.**
- Proved: Students are refused the map before its release. A map is built from the published sheets.
- Only tested: Nothing of an unpublished sheet gets into a released map. An account outside the class is refused the camp, its legend and its released map, and camps are kept apart.
