# Map Sheets That Meet

An HTTP service that publishes students' geological map sheets as one map. Each pair draws one rectangle in a private draft. The service finds its gaps and overlaps, and compares its edges with its neighbors'. The instructor sets one legend for the camp, accepts small adjustments or marks disputes, publishes each sheet, and releases the class map.

## Running it

The service belongs on a trusted network. Anyone who can reach it may join and start camps, with no quota on what they store.

`stet build` writes tmp/main. It serves on 127.0.0.1:8080 and keeps its data in data/, unless you set `HOST`, `PORT` or `DATA`. While it runs, this takes two sheets from nothing to a released map:

```sh
api() { curl -s -X "$2" "127.0.0.1:8080$3" -H "Authorization: Bearer $1" ${4:+--json "$4"}; }
field() { python3 -c "import json, sys; print(json.load(sys.stdin)$1)"; }
sign_up() { curl -s 127.0.0.1:8080/join -d "name=$1&password=a+long+password" | field '["token"]'; }
ida=$(sign_up ida); ann=$(sign_up ann); al=$(sign_up al); bo=$(sign_up bo); bea=$(sign_up bea)

camp=$(api $ida POST /camps '{"name": "Poleta", "limit": 10}' | field '["id"]')
west=$(api $ida POST /camps/$camp/sheets '{"name": "West", "pair": ["ann", "al"],
  "bounds": {"west": 0, "south": 0, "east": 100, "north": 100}}' | field '["id"]')
east=$(api $ida POST /camps/$camp/sheets '{"name": "East", "pair": ["bo", "bea"],
  "bounds": {"west": 100, "south": 0, "east": 200, "north": 100}}' | field '["id"]')

api $ida PUT /camps/$camp/legend '{"units": [
  {"symbol": "Cp", "name": "Poleta Limestone", "color": "#88bbee", "aliases": ["limestone", "lst"]},
  {"symbol": "Cc", "name": "Campito Shale", "color": "#99aa77", "aliases": ["shale"]}]}'

api $ann PUT /sheets/$west/draft '{"revision": 0, "drawing": {"outlines": [
  {"unit": "shale", "boundary": [[0,0], [100,0], [100,40], [0,30]]},
  {"unit": "limestone", "boundary": [[0,30], [100,40], [100,100], [0,100]]}],
  "faults": [[[20,90], [100,80]]]}}'
api $bo PUT /sheets/$east/draft '{"revision": 0, "drawing": {"outlines": [
  {"unit": "shale", "boundary": [[100,0], [200,0], [200,60], [100,46]]},
  {"unit": "lst", "boundary": [[100,46], [200,60], [200,100], [100,100]]}]}}'

# The contact is 6 m out, and only one pair saw the fault.
edge=/sheets/$west/edges/$east
contact=$(api $ida GET $edge | field '["differences"][0]["id"]')
fault=$(api $ida GET $edge | field '["differences"][1]["id"]')
api $ida POST $edge/adjustments '{"difference": "'$contact'"}'
api $ida POST $edge/disputes '{"difference": "'$fault'", "note": "Does the fault go on?"}'

api $ida POST /sheets/$west/publish '{"revision": 1}'
api $ida POST /sheets/$east/publish '{"revision": 1}'
api $ida PUT /camps/$camp/release '{"is_released": true}'
api $bo GET /camps/$camp/map
```

## Routes

A point is `[x, y]`, in whole meters east and north. A refusal is `{"error": code, "message": why}`.

| Route | Who | Body, or what it returns |
|-|-|-|
| `POST /join`, `POST /login` | anyone | `name`, `password`. Returns a bearer `token`, which `POST /logout` ends |
| `POST /camps` | any account, which becomes its instructor | `name`, `limit` in meters |
| `GET /camps` | any account | Its camps. Pass `next` as `?from=` for more |
| `GET /camps/:id` | the class | The sheets, with their pairs and neighbors |
| `PUT /camps/:id/limit` | instructor | `limit` |
| `PUT /camps/:id/legend` | instructor | `units`, youngest first, each with a `symbol`, `name`, `color` and optionally `aliases` |
| `GET /camps/:id/legend` | the class | `units` |
| `POST /camps/:id/sheets` | instructor | `name`, `bounds`, `pair` |
| `PUT /sheets/:id/pair` | instructor | `pair` |
| `DELETE /sheets/:id` | instructor | |
| `PUT /sheets/:id/draft` | its pair | The `revision` that it replaces, and a `drawing`. An outline may have `holes` |
| `GET /sheets/:id/draft` | its pair, instructor | The drawing, its `gaps` and `overlaps`, the adjustments' `moves`, and its `unlisted` words |
| `GET /sheets/:id/edges/:neighbor` | its pair, instructor | Both sides of the edge and their differences, once neither sheet has a gap or an overlap |
| `POST …/edges/:neighbor/adjustments` | instructor | `difference`, and optionally `move_only`: `first` or `second` |
| `DELETE …/edges/:neighbor/adjustments` | instructor | Takes back that edge's adjustments, and returns the edge |
| `POST …/edges/:neighbor/disputes` | instructor | `difference`, `note` |
| `DELETE …/edges/:neighbor/disputes/:id` | instructor | |
| `POST /sheets/:id/publish` | instructor | The `revision` that was reviewed |
| `POST /sheets/:id/unpublish` | instructor | |
| `PUT /camps/:id/release` | instructor | `is_released` |
| `GET /camps/:id/map`, `GET /camps/:id/map.svg` | instructor, and the class once released | Joined areas, faults, disputes, credits, and the `legend` of the units on it |

A gap or an overlap anywhere in either sheet turns the reply for their edge into `incomplete_sheet`. So a pair can learn that a neighbor isn't ready to compare, but not why.

On an edge, `first` is the sheet to the west or the south, and a position is the coordinate that varies along it. Each side has `runs` of units, the `faults` that have a point on the edge, and `faults_along`, the stretches where a fault lies on it. A difference is one of these:

| Kind | Meaning |
|-|-|
| `slightly_displaced` | The same contacts and faults, no further apart than the limit. Only this kind can be adjusted. The sheets meet halfway where they can, but a published one never moves |
| `far_displaced` | The same contacts and faults, further apart than the limit. A fault or a thin bed that's so far out shows as two differences of the next kinds instead |
| `different_identification` | The sheets name different units |
| `unmatched_fault` | One sheet has a fault that the other doesn't |

Taking back an edge's adjustments puts the points that were slid along it back where their pairs drew them, on both sheets. Their other edges keep their adjustments, and drawings and revisions don't change. It's refused, and neither sheet changes, if a published sheet would move (`published`), or if a line would run into another while the other edges stay adjusted (`would_tangle`).

A word that a pair wrote stands for a unit if it's exactly that unit's symbol, name or alias. Drafts keep the pair's words, while edges and the map give the symbol. A word that stands for no unit is `unlisted`, and stops its sheet from being published. An empty legend is no legend, and then words are compared as they're written.

The legend can be replaced at any time, unless one word would stand for two units (`ambiguous_legend`), a published sheet would have an unlisted word (`unlisted_unit`), or published neighbors would differ with no dispute (`unsettled_edge`). A dispute is hidden while the legend makes its sheets agree, and comes back if a later one parts them.

Coordinates are within ±10,000,000. An instructor has up to 50 camps, a camp 100 sheets, a legend 100 units with 20 aliases each, a drawing 5,000 points, and an edge 200 disputes. A drawing whose outlines cross some 20,000 times is refused.

## What's proved, and what isn't

### Proved for every route

These hold of all data that this version saves, starting from an empty folder. They take the store's word for what it keeps, and sign-in's for who the caller is.

- **Published neighbors agree or dispute.** On every meter of their border, both drawings have a word, and it's the same word or both stand for one unit of the present legend, and a fault that reaches the border or lies along it is on both, except where the class map marks a dispute. This goes from the outlines to the map's list of disputes. That the list has no other disputes is only tested, and so are joining those outlines into the map's areas, and writing the JSON and the picture.
- **In a camp with a legend, each word on a published sheet stands for exactly one unit,** and each area of the map has the symbol of a unit in the map's legend. That each piece of ground is in an area of its own word's unit is only tested.
- **No point is beyond the limit.** Each adjusted line is the points that the students drew, in order, each within the camp's present limit of where they drew it. It gains nothing but bends, at most two to a side, which lie in order on the side that they drew. Each outline keeps its unit. That the map shows the adjusted lines is only tested.
- **A published sheet passes the test for gaps and overlaps, and doesn't change:** not its drawing, its bounds or its pair. That this test finds every gap and overlap is only tested.
- **Only the pair draws,** and each new drawing has the next revision. That a save is refused if it names an old revision is only tested.
- **Only the instructor** sets the legend, adjusts, takes adjustments back, disputes, publishes, releases or otherwise changes a camp. The pair's next save undoes their sheet's adjustments.
- **No ground is on two sheets** of a camp. Any two sheets that share more than a point are found to adjoin, along exactly the line that they share.

A server that refused everything would keep these too. It's proved that two equal edges pass the comparison if they fill their border, but that valid requests are accepted is only tested.

### Proved of setting a legend

- It changes nothing but that camp's legend: no draft, no point and no saved dispute. If it's refused, it changes nothing at all.
- Its units are refused as ambiguous if one word stands for two of them, and only then.

### Proved of taking back one sheet's adjustments on an edge

- Each point that was drawn between the edge's two ends is then exactly where it was drawn.
- Every other point keeps its move. That includes each one that was drawn on an edge with another neighbor, even on the same side or where the two edges meet.
- It changes no drawing, revision or saved dispute, and no other sheet. If it's refused, it changes nothing.

That the route does this to both sheets or to neither, along the edge that it was asked for, is only tested. So are when it's refused, and that no adjustment moves a point that's at an edge's end.

### Proved of what a student is shown

- A whole draft goes only to its pair and their instructor. Students are refused the map before its release, and only published sheets are gathered for it.
- Replacing another pair's draft changes nothing that a student gets when they ask for a camp, the list of camps, the legend, a draft, an edge or an unreleased map, and no refusal either. The exception is an edge that they share with that sheet. That depends on whether the draft is ready to compare, and if it is, on its edge along the shared stretch, in the pair's own words, and on the adjustments of the points that were drawn there.
- An edge has the units and faults that are drawn on the shared stretch, and no others. That it's then shown in the symbols of the camp's legend is only tested.
- Disputes between two other pairs' sheets change none of those answers.

These stop at the functions in src/access.stet, through which the handlers read. That each handler passes them the real caller, and that the routes which write give nothing away, are only tested. Nothing covers how long a reply takes.

### Checked on every change, which isn't saved if it fails

- An instructor has at most 50 camps.
- The first six rules above are checked again, on the rows that changed. Rows that an earlier version saved aren't checked until they change.

### Only tested

- Finding gaps and overlaps, naming differences, choosing adjustments, and joining and crediting areas, each with examples and generated inputs. Adjustments are tried on all four sides, with sides that bend, and on two edges of one sheet.
- That an adjustment only slides points along its edge, removes its difference, and leaves that edge's other differences as they were.
- That a dispute lapses when either sheet changes what it says there, and that taking back treats it as redrawing does.
- That a dispute is hidden just while the legend makes its sheets agree, and outlasts other disputes meanwhile, with generated edges and legends.
- Which words a draft's reply gives as unlisted, and the order and colors of the map's legend.
- That each symbol in the picture is inside its area.
- That four generated sheets can be adjusted, disputed and published, and that the map's areas then differ along an edge only in its disputes, whatever legends are tried.
- That no route shows a neighbor the inside of a sheet, the unshared part of its side, the adjustments and disputes on its other edges, its unlisted words, or why it isn't ready to compare. Camps are kept apart too.
- Simultaneous requests, crashes, the picture, and the largest camp and legend on the built server.
