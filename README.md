# Map Sheets That Meet

An HTTP service that publishes students' geological map sheets as one map. Each pair draws one rectangle in a private draft. The service finds its gaps and overlaps, and compares its edges with its neighbors'. The instructor sets one legend for the camp, accepts small adjustments or marks disputes, publishes each sheet, and releases the class map.

## Running it

The service belongs on a trusted network. Anyone who can reach it may join and start camps, with no quota on what they store.

`stet build` writes tmp/main. It serves on 127.0.0.1:8080 and keeps its data in data/, unless you set `HOST`, `PORT` or `DATA`. While it runs, this takes two sheets from nothing to a released map:

```sh
api() { curl -s -X "$2" "127.0.0.1:8080$3" -H "Authorization: Bearer $1" ${4:+--json "$4"}; }
field() { python3 -c "import json, sys; print(json.load(sys.stdin)$1)"; }
sign_up() { curl -s 127.0.0.1:8080/join -d "name=$1&password=a+long+password" | field '["token"]'; }
ida=$(sign_up ida); ann=$(sign_up ann); al=$(sign_up al); bo=$(sign_up bo); bea=$(sign_up bea)

camp=$(api $ida POST /camps '{"name": "Poleta", "limit": 10}' | field '["id"]')
west=$(api $ida POST /camps/$camp/sheets '{"name": "West", "pair": ["ann", "al"],
  "bounds": {"west": 0, "south": 0, "east": 100, "north": 100}}' | field '["id"]')
east=$(api $ida POST /camps/$camp/sheets '{"name": "East", "pair": ["bo", "bea"],
  "bounds": {"west": 100, "south": 0, "east": 200, "north": 100}}' | field '["id"]')

api $ida PUT /camps/$camp/legend '{"units": [
  {"symbol": "Cp", "name": "Poleta Limestone", "color": "#88bbee", "aliases": ["limestone", "lst"]},
  {"symbol": "Cc", "name": "Campito Shale", "color": "#99aa77", "aliases": ["shale"]}]}'

api $ann PUT /sheets/$west/draft '{"revision": 0, "drawing": {"outlines": [
  {"unit": "shale", "boundary": [[0,0], [100,0], [100,40], [0,30]]},
  {"unit": "limestone", "boundary": [[0,30], [100,40], [100,100], [0,100]]}],
  "faults": [[[20,90], [100,80]]]}}'
api $bo PUT /sheets/$east/draft '{"revision": 0, "drawing": {"outlines": [
  {"unit": "shale", "boundary": [[100,0], [200,0], [200,60], [100,46]]},
  {"unit": "lst", "boundary": [[100,46], [200,60], [200,100], [100,100]]}]}}'

# The contact is 6 m out, and only one pair saw the fault.
edge=/sheets/$west/edges/$east
contact=$(api $ida GET $edge | field '["differences"][0]["id"]')
fault=$(api $ida GET $edge | field '["differences"][1]["id"]')
api $ida POST $edge/adjustments '{"difference": "'$contact'"}'
api $ida POST $edge/disputes '{"difference": "'$fault'", "note": "Does the fault go on?"}'

api $ida POST /sheets/$west/publish '{"revision": 1}'
api $ida POST /sheets/$east/publish '{"revision": 1}'
api $ida PUT /camps/$camp/release '{"is_released": true}'
api $bo GET /camps/$camp/map
```

## Routes

A point is `[x, y]`, in whole meters east and north. A refusal is `{"error": code, "message": why}`.

| Route | Who | Body, or what it returns |
|-|-|-|
| `POST /join`, `POST /login` | anyone | `name`, `password`. A new name can't be an email address. Returns a bearer `token`, which `POST /logout` ends |
| `POST /camps` | any account, which becomes its instructor | `name`, `limit` in meters |
| `GET /camps` | any account | Its camps. Pass `next` as `?from=` for more |
| `GET /camps/:id` | the class | The sheets, with their pairs and neighbors |
| `PUT /camps/:id/limit` | instructor | `limit` |
| `PUT /camps/:id/legend` | instructor | `units`, youngest first, each with a `symbol`, `name`, `color` and optionally `aliases` |
| `GET /camps/:id/legend` | the class | `units` |
| `POST /camps/:id/sheets` | instructor | `name`, `bounds`, `pair` |
| `PUT /sheets/:id/pair` | instructor | `pair` |
| `DELETE /sheets/:id` | instructor | |
| `PUT /sheets/:id/draft` | its pair | The `revision` that it replaces, and a `drawing`. An outline may have `holes` |
| `GET /sheets/:id/draft` | its pair, instructor | The drawing, its `gaps` and `overlaps`, the adjustments' `moves`, and its `unlisted` words |
| `GET /sheets/:id/edges/:neighbor` | its pair, instructor | Both sides of the edge and their differences, once neither sheet has a gap or an overlap |
| `POST …/edges/:neighbor/adjustments` | instructor | `difference`, and optionally `move_only`: `first` or `second` |
| `DELETE …/edges/:neighbor/adjustments` | instructor | Takes back that edge's adjustments, and returns the edge |
| `POST …/edges/:neighbor/disputes` | instructor | `difference`, `note` |
| `DELETE …/edges/:neighbor/disputes/:id` | instructor | |
| `POST /sheets/:id/publish` | instructor | The `revision` that was reviewed |
| `POST /sheets/:id/unpublish` | instructor | |
| `PUT /camps/:id/release` | instructor | `is_released` |
| `GET /camps/:id/map`, `GET /camps/:id/map.svg` | instructor, and the class once released | Joined areas, faults, disputes, credits, and the `legend` of the units on it |

A gap or an overlap anywhere in either sheet turns the reply for their edge into `incomplete_sheet`. So a pair can learn that a neighbor isn't ready to compare, but not why.

On an edge, `first` is the sheet to the west or the south, and a position is the coordinate that varies along it. Each side has `runs` of units, the `faults` that have a point on the edge, and `faults_along`, the stretches where a fault lies on it. A difference is one of these:

| Kind | Meaning |
|-|-|
| `slightly_displaced` | The same contacts and faults, no further apart than the limit. Only this kind can be adjusted. The sheets meet halfway where they can, but a published one never moves |
| `far_displaced` | The same contacts and faults, further apart than the limit. A fault or a thin bed that's so far out shows as two differences of the next kinds instead |
| `different_identification` | The sheets name different units |
| `unmatched_fault` | One sheet has a fault that the other doesn't |

An adjustment is refused (`would_tangle`) if a contact would run into another, or if two of a sheet's faults that were drawn apart would cross or touch. `move_only` may get around that. No adjustment parts a contact or a fault that an earlier one joined.

Taking back an edge's adjustments puts the points that were slid along it back where their pairs drew them, on both sheets. Their other edges keep their adjustments, and drawings and revisions don't change. It's refused, and neither sheet changes, if a published sheet would move (`published`), or if it would tangle a sheet in the same way while the other edges stay adjusted (`would_tangle`).

A dispute lapses when either sheet changes what it says on that stretch, and comes back with its note when both say it again, unless another has taken its place.

A word that a pair wrote stands for a unit if it's exactly that unit's symbol, name or alias. Drafts keep the pair's words, while edges and the map give the symbol. A word that stands for no unit is `unlisted`, and stops its sheet from being published. An empty legend is no legend, and then words are compared as they're written.

The legend can be replaced at any time, unless one word would stand for two units (`ambiguous_legend`), a published sheet would have an unlisted word (`unlisted_unit`), or published neighbors would differ with no dispute (`unsettled_edge`). A dispute is hidden while the legend makes its sheets agree, and comes back if a later one parts them.

An earlier version's data is brought up to date when the server first starts on it, and that version may not open it afterwards. If it has published neighbors that differ with no dispute, that camp's map and picture are refused (`unsettled_edge`) until the instructor disputes the difference or unpublishes one of the two.

## Limits

Coordinates are within ±10,000,000. An instructor has up to 50 camps, a camp 100 sheets, a legend 100 units with 20 aliases each, a drawing 5,000 points, and an edge 200 disputes. A drawing whose outlines cross some 20,000 times is refused.

- A sheet's bounds are fixed for good once its pair has saved, so check them first.
- The credit goes to the current pair, even for what an earlier pair drew.
- A slight displacement can still be refused, by a line within one unit or where a fault and a contact share a point. It's then redrawn or disputed.
- In the picture, nearby disputes' discs and long sheet names can overlap, and faults and names don't show on a very dark unit.

## What's proved, and what isn't

The proofs rely on the store to keep what it's given, and on sign-in to say who's calling. That a request is read as it was sent, and that the JSON and the picture are written correctly, are only tested. So is that valid requests are accepted: a server that refused everything would keep the rules for every route too.

### Proved for every route

These hold if the data folder was empty when this version first ran. Data from an earlier version may break them, but no map is served that breaks the first.

- **Published neighbors agree or dispute.** Wherever the class map marks no dispute on their edge, both sheets name the same unit, and a fault that reaches the edge or lies along it is on both. Two words name the same unit if they're equal, or stand for one unit of the present legend. That the map has no other disputes, and has each one's note and both pairs' readings, is only tested.
- **In a camp with a legend, each word on a published sheet stands for exactly one unit,** and each area of the map has the symbol of a unit in the map's legend.
- **No point is moved beyond the limit.** An adjusted line has the points that the students drew, in order, each within the camp's present limit of where they drew it. Between two of them it may gain up to two bends, which lie on the line as it was drawn. Each outline keeps its unit.
- **A published sheet passes the check for gaps and overlaps, and doesn't change:** not its drawing, its bounds or its pair. That this check finds every gap and overlap is only tested.
- **Only the pair draws,** and each new drawing has the next revision. That a save is refused if it names an old revision is only tested.
- **Only the instructor** sets the legend, adjusts, takes adjustments back, disputes, publishes, releases or otherwise changes a camp. The exception is that a pair undoes their own sheet's adjustments by saving again. An earlier version's disputes can also be brought up to date without the instructor, which changes only their record of faults along the edge.
- **No ground is on two sheets** of a camp. Any two sheets that share more than a point are neighbors, along exactly the line that they share.

These rules are about each sheet's adjusted drawing. That the map's areas and faults match those drawings, with the right unit and credit, is only tested.

### Proved of the map, whichever version saved the data

- A map that's served marks a dispute wherever published neighbors differ. That's checked for every map, which is refused otherwise. That the instructor can then mend it is only tested.

### Proved of marking and withdrawing a dispute

- Withdrawing one loses no other, even if that has lapsed or is hidden.
- Marking one loses none that the legend hides. While the edge has fewer than 200, it loses none that's away from its stretch.

These are about the edge's list of disputes. That the routes save that list, which lapsed dispute gives up its place, and that a withdrawn one stays gone are only tested.

### Proved of setting a legend

- It changes nothing but that camp's legend: no draft, no point and no saved dispute. If it's refused, it changes nothing at all.
- A legend is refused as ambiguous if one word stands for two of its units, and only then.

### Proved of taking back an edge's adjustments

Taking back deals with the edge's two sheets in turn. These are proved of each turn:

- Each point that was drawn between the edge's two ends is then exactly where it was drawn.
- Every other point keeps its move. That includes each one on an edge with another neighbor, even on the same side or where the two edges meet.
- The pair's drawing, its revision, the saved disputes and all other sheets stay as they were.
- A turn that's refused changes nothing.

That both sheets go back or neither does, along the edge that was asked for, is only tested. So are the reasons for refusing, and that no adjustment moves a point at an edge's end.

### Proved of what a student is shown

- A whole draft goes only to its pair and their instructor.
- Students are refused the map before its release.
- A map is built from the published sheets. That nothing of an unpublished sheet gets into a released map is only tested.
- Another pair's draft makes no difference to the camps, legends and drafts that a student is shown, to edges with other sheets, or to a refusal of those or of an unreleased map.
- The edge that a student shares with that pair depends on three things in their draft: whether it's ready to compare, what it has at that edge in the pair's own words, and how its points there were adjusted.
- Along the shared stretch, an edge has just the units that are drawn there, and it has no fault from anywhere else. That it leaves out the units on the rest of the neighbor's side is only tested, and so is showing it in the legend's symbols.
- Disputes between two other pairs' sheets make no difference to any of those answers, except a released map.

These are proved of the functions in src/access.stet, through which the routes read. It's only tested that each route passes them the real caller, that the routes which write give nothing away, and that an account outside the class is refused the camp, its legend and its released map. Nothing covers how long a reply takes.

### Checked on every change, which isn't saved if it fails

- An instructor has at most 50 camps.
- The first six rules for every route are checked again, on the data that changed. What an earlier version saved isn't checked until it changes, and an edge that it left unsettled may be disputed a step at a time.

### Only tested

- Finding gaps and overlaps, naming differences, choosing adjustments, and joining and crediting areas, each with examples and generated inputs. Adjustments are tried on all four sides, with sides that bend, and on two edges of one sheet.
- That an adjustment only slides points along its edge, removes its difference, and leaves that edge's other differences as they were.
- That no adjustment or taking back makes two faults meet that were drawn apart, and that a join stays matched with itself and isn't parted, each with generated drawings.
- That whoever joins can be given a sheet, with generated names.
- That an earlier version's disputes stand and lapse like any other, with generated edges and with a data folder that an early version wrote.
- That a dispute lapses when either sheet changes what it says there, that it comes back when they say it again, and that taking back treats it as redrawing does.
- That a dispute is hidden just while the legend makes its sheets agree, and outlasts other disputes meanwhile, with generated edges and legends.
- Which words a draft's reply gives as unlisted, and the order and colors of the map's legend.
- That each symbol in the picture is inside its area.
- That four generated sheets can be adjusted, disputed and published, and that the map's areas then differ along an edge only in its disputes, whatever legends are tried.
- That no route shows a neighbor the inside of a sheet, the unshared part of its side, the adjustments and disputes on its other edges, its unlisted words, or why it isn't ready to compare. Camps are kept apart too.
- Simultaneous requests, crashes, the picture, and the largest camp and legend on the built server.
