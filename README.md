# Map Sheets That Meet

An HTTP service that publishes students' geological map sheets as one map. Each pair draws one rectangle in a private draft. The service finds its gaps and overlaps, and compares its edges with its neighbors'. The instructor accepts small adjustments or marks disputes, publishes each sheet, and releases the class map.

## Running it

`stet build` writes tmp/main. It serves on 127.0.0.1:8080 and keeps its data in data/, unless you set `HOST`, `PORT` or `DATA`. While it runs, this takes two sheets from nothing to a released map:

```sh
api() { curl -s -X "$2" "127.0.0.1:8080$3" -H "Authorization: Bearer $1" ${4:+--json "$4"}; }
field() { python3 -c "import json, sys; print(json.load(sys.stdin)$1)"; }
sign_up() { curl -s 127.0.0.1:8080/join -d "name=$1&password=a+long+password" | field '["token"]'; }
ida=$(sign_up ida); ann=$(sign_up ann); al=$(sign_up al); bo=$(sign_up bo); bea=$(sign_up bea)

camp=$(api $ida POST /camps '{"name": "Poleta", "limit": 10}' | field '["id"]')
west=$(api $ida POST /camps/$camp/sheets '{"name": "West", "pair": ["ann", "al"],
  "bounds": {"west": 0, "south": 0, "east": 100, "north": 100}}' | field '["id"]')
east=$(api $ida POST /camps/$camp/sheets '{"name": "East", "pair": ["bo", "bea"],
  "bounds": {"west": 100, "south": 0, "east": 200, "north": 100}}' | field '["id"]')

api $ann PUT /sheets/$west/draft '{"revision": 0, "drawing": {"outlines": [
  {"unit": "shale", "boundary": [[0,0], [100,0], [100,40], [0,30]]},
  {"unit": "limestone", "boundary": [[0,30], [100,40], [100,100], [0,100]]}],
  "faults": [[[20,90], [100,80]]]}}'
api $bo PUT /sheets/$east/draft '{"revision": 0, "drawing": {"outlines": [
  {"unit": "shale", "boundary": [[100,0], [200,0], [200,60], [100,46]]},
  {"unit": "limestone", "boundary": [[100,46], [200,60], [200,100], [100,100]]}]}}'

# The contact is 6 m out, and only one pair saw the fault.
edge=/sheets/$west/edges/$east
contact=$(api $ida GET $edge | field '["differences"][0]["id"]')
fault=$(api $ida GET $edge | field '["differences"][1]["id"]')
api $ida POST $edge/adjustments '{"difference": "'$contact'"}'
api $ida POST $edge/disputes '{"difference": "'$fault'", "note": "Does the fault go on?"}'

api $ida POST /sheets/$west/publish '{"revision": 1}'
api $ida POST /sheets/$east/publish '{"revision": 1}'
api $ida PUT /camps/$camp/release '{"is_released": true}'
api $bo GET /camps/$camp/map
```

## Routes

A point is `[x, y]`, in whole meters east and north. A refusal is `{"error": code, "message": why}`.

| Route | Who | Body, or what it returns |
|-|-|-|
| `POST /join`, `POST /login` | anyone | `name`, `password`. Returns a bearer `token`, which `POST /logout` ends |
| `POST /camps` | any account, which becomes its instructor | `name`, `limit` in meters |
| `GET /camps` | any account | Its camps. Pass `next` as `?from=` for more |
| `GET /camps/:id` | the class | The sheets, with their pairs and neighbors |
| `PUT /camps/:id/limit` | instructor | `limit` |
| `POST /camps/:id/sheets` | instructor | `name`, `bounds`, `pair` |
| `PUT /sheets/:id/pair` | instructor | `pair` |
| `DELETE /sheets/:id` | instructor | |
| `PUT /sheets/:id/draft` | its pair | The `revision` that it replaces, and a `drawing`. An outline may have `holes` |
| `GET /sheets/:id/draft` | its pair, instructor | The drawing, its `gaps` and `overlaps`, and the adjustments' `moves` |
| `GET /sheets/:id/edges/:neighbor` | its pair, instructor | Both sides of the edge and their differences, once neither sheet has a gap or an overlap |
| `POST …/edges/:neighbor/adjustments` | instructor | `difference`, and optionally `move_only`: `first` or `second` |
| `POST …/edges/:neighbor/disputes` | instructor | `difference`, `note` |
| `DELETE …/edges/:neighbor/disputes/:id` | instructor | |
| `POST /sheets/:id/publish` | instructor | The `revision` that was reviewed |
| `POST /sheets/:id/unpublish` | instructor | |
| `PUT /camps/:id/release` | instructor | `is_released` |
| `GET /camps/:id/map`, `GET /camps/:id/map.svg` | instructor, and the class once released | Joined areas, faults, disputes and credits |

A gap or an overlap anywhere in either sheet turns the reply for their edge into `incomplete_sheet`. So a pair can learn that a neighbor isn't ready to compare, but not why.

On an edge, `first` is the sheet to the west or the south, and a position is the coordinate that varies along it. A difference is one of these:

| Kind | Meaning |
|-|-|
| `slightly_displaced` | The same contacts and faults, no further apart than the limit. Only this kind can be adjusted. The sheets meet halfway where they can, but a published one never moves |
| `far_displaced` | The same contacts and faults, further apart than the limit |
| `different_identification` | The sheets name different units |
| `unmatched_fault` | One sheet has a fault that the other doesn't |

Coordinates are within ±10,000,000. An instructor has up to 50 camps, a camp 100 sheets, a drawing 5,000 points, and an edge 200 disputes. A drawing whose outlines cross some 20,000 times is refused.

## What's proved, and what isn't

Proved:
- No ground is on two sheets of a camp. Any two sheets that share more than a point are found to adjoin, along exactly the line that they share.
- The check for publishing passes two edges only if they have the same unit on every meter and the same faults, outside the disputed stretches. Reading the edges from the drawings, and working out which disputes still stand, are only tested.
- Moving points keeps each outline's unit, and puts every point that the students drew at its recorded destination, which is measured from their original.
- The function that hands out a draft refuses all but that sheet's pair and instructor. The one that gathers sheets for the map refuses students before the release, and gathers only published ones. An edge that's cut to the shared stretch has nothing from outside it. That the routes show nothing more is only tested.

Checked on every change, which isn't saved if it fails:
- Adjoining published sheets pass the check above, have no gap or overlap, and don't change.
- No point is further than the limit from where it was drawn.
- Only the pair draws, and only the instructor adjusts, disputes, publishes and releases.

Only tested:
- Finding gaps and overlaps, naming differences, choosing adjustments, and joining and crediting areas, each with examples and generated inputs.
- That a neighbor gets the same replies for two drawings with the same shared edge, and that camps are kept apart.
- Simultaneous requests, crashes, the picture, and the largest camp on the built server.
