# Wax layers for batik designs

In batik, wax shields parts of a cloth from each dye bath. This server stores a workshop's designs, and
works out how each would come out. It lines up a design's wax layers, dyes the cloth by the workshop's own
table of dye combinations, and reports the areas that would be wrong or unknown. Designers can preview a
replacement for a file before they upload it. Artisans start a cloth, which keeps the files that it started
with, and follow a sheet for each step.

## Try it
Build the server and start it. It serves http://127.0.0.1:8080, and keeps its data in data/.

    stet build && tmp/main

Run this in a second terminal, from the same folder. It needs curl and Python. It signs Ann up, uploads the
small flower in example/, and checks it.

```sh
api=http://127.0.0.1:${PORT:-8080}
field() { python3 -c "import json, sys; print(json.load(sys.stdin)['$1'])"; }
token=$(curl -s $api/join --json '{"name": "ann", "password": "a long password"}' | field token)
call() { curl -s -w '\n' -H "Authorization: Bearer $token" "$@"; }

workshop=$api/workshops/$(call $api/workshops --json '{"name": "Solo"}' | field id)
id=$(call $workshop/designs --json '{"name": "Flower"}' | field id)
design=$workshop/designs/$id
call -T example/dyes.txt $workshop/dyes >/dev/null
for name in chart baths petals heart tips; do
  call -T example/$name.txt $design/files/$name.txt >/dev/null
done
call $design/check
```

This comes back, on one line and with a longer `version`.

```json
{"version":"74612315af32…","verdict":"right","problems":[],"warnings":[],
 "cells":{"right":35,"wrong":0,"unknown":0},"missing_combinations":[],"area_count":0,"areas":[],
 "map":["1.......2",
        ".-------.",
        ".-------.",
        ".-------.",
        ".-------.",
        ".-------.",
        "3........"]}
```

The layers line up, and all 35 cells come out as the chart intends, so the verdict is `right`. The map has
a `-` for each right cell, and its digits are the alignment marks.

Now preview a layer. What if the wax on the flower's heart were one cell to the left?

```sh
sed 's/\.#/#./' example/heart.txt | call --data-binary @- $design/preview/heart.txt
```

The reply has a whole check from `before` and from `after`, which are cut short here, and then the `changes`.

```json
{"version":"74612315af32…","before":{"verdict":"right",…},"after":{"verdict":"wrong",…},
 "changes":{"changed_cells":1,"removed_cells":0,"area_count":1,
  "areas":[{"effect":"spoiled",
            "before":{"status":"right","intended":"yellow","color":"yellow"},
            "after":{"status":"wrong","intended":"yellow","color":"green"},
            "cells":1,"start":{"row":4,"column":5},"top":4,"left":5,"bottom":4,"right":5}],
  "map":["1.......2",
         ".-------.",
         ".-------.",
         ".---!---.",
         ".-------.",
         ".-------.",
         "3........"]}}
```

The heart, in row 4 and column 5, would be bare in the indigo bath, and so turn from yellow to green. The
map marks that spoiled cell with `!`. Nothing was saved, so the flower is still right.

### An artisan's round
Ann adds Adi to the workshop. He starts a cloth of the flower, and records each step as he does it.

```sh
adi=$(curl -s $api/join --json '{"name": "adi", "password": "another long password"}')
call -X PUT $workshop/people/$(echo "$adi" | field id) --json '{"role": "artisan"}'
token=$(echo "$adi" | field token)                        # From here on, the calls are his.

sarong=$workshop/cloths/$(call $workshop/cloths --json '{"name": "Sarong", "design": "'$id'"}' | field id)
call -o tmp/sarong.zip $sarong/originals                  # This saves the cloth's files.
call $sarong/steps                                        # There are five.
call $sarong/steps/1 | python3 -m json.tool               # The first sheet shows where the wax goes.
call -X POST $sarong/steps/1/done | field steps_done      # This prints 1.

call -X POST $sarong/steps/3/done                         # This is refused, since it would skip a bath.
call -X POST $sarong/steps/2/done | field steps_done      # This prints 2.
call -X DELETE $sarong/steps/2/done | field steps_done    # It wasn't dyed after all, so it's 1 again.
call $sarong/cells/2/5                                    # This shows how one tip comes to be blue.

for step in 2 3 4 5; do call -X POST $sarong/steps/$step/done | field steps_done; done
call -X POST $sarong/finish | field finished_at
```

## Running it for a workshop
`HOST`, `PORT` and `DATA` set the server's address and the folder for its data.

**Set `JOIN_CODE` whenever strangers can reach the server.** Without it anyone may sign up and fill the
server's memory, and then every workshop's new work is refused. With it, `POST /join` also needs exactly
that text as `code` in its body, or it gets 403 `bad_code`. It has to be at least 16 bytes, or the server
won't start. Guesses aren't limited, so choose a random one, as from `openssl rand -hex 16`. Change it and
restart if it gets out. Accounts that already exist, their tokens and logging in aren't affected.

**Give every workshop two owners.** A token ends 30 days after its login, or when it's logged out. An
account has at most 20, so one more login ends the one that was used least recently. No route changes or
resets a password. So if a sole owner forgets theirs, nobody can add or remove people once their token ends.

## The files
All are UTF-8 text, with lines that end in LF or CR LF.

| File | What it holds |
|-|-|
| `dyes.txt` | The workshop's table, with lines such as `yellow + indigo = green`: the cloth's color, the dye and the result. Nothing is inferred, not even the reverse order or `blue + blue`. A new workshop's is empty, but an upload or a preview with no combination gets 400 `bad_file`. |
| `baths.txt` | The bath order: `cloth COLOR`, and then one `wax LAYER`, `remove LAYER` or `dye COLOR` on each line. |
| `chart.txt` | A legend with lines such as `g = green`, and then a grid of those letters. Its dots and marks aren't cloth. |
| Any other `NAME.txt` | A layer, which is a grid with `#` where wax goes on or comes off, and `.` elsewhere. NAME is up to 60 of a-z, 0-9, `-` and `_`. Windows may not unpack one that's named `aux`, `con` or `nul`. |

In the first two, a line that begins with `#` is a comment.

**A color's name** may take 60 bytes in lower case. It ignores case, extra spaces of any kind and most
invisible characters, and a name that has nothing else is refused as a missing one. Marks for the direction
of text, such as U+200E, aren't ignored. They're refused, as control characters, `+`, `=` and `#` are. A
dotless ı doesn't match I, so `KIRMIZI` and `kırmızı` are different colors.

**Alignment marks** are digits. A grid needs at least one, and may use each once. A layer is slid
until all of its marks lie on the chart's marks of the same digits, so it may have margins of its own.
It's never turned or flipped to fit. With three marks that aren't in a line, a layer that was drawn flipped
or turned is always reported.

## Routes
`POST /join` and `/login` take `{name, password}`, and return an account's `id` and a bearer `token`.
`/join` also takes the `code`, if one is set. `POST /logout` ends its token. `POST /workshops` founds
a workshop from `{name}`, and `GET /workshops` lists yours. The rest are under `/workshops/:workshop`. An
artisan may use every GET, a designer may do all that an artisan may, and an owner may do everything.

| Route | Who may write | What it does |
|-|-|-|
| `GET /people` | | Lists the workshop's people |
| `PUT`, `DELETE /people/:id` | owner | Gives an account a `{role}` of `owner`, `designer` or `artisan`, or removes it. Anyone may remove themselves |
| `GET`, `PUT /dyes` | designer | The dye table |
| `GET`, `POST /designs` | designer | Lists designs, or makes one from `{name}` |
| `GET`, `DELETE /designs/:id` | designer | A design's `version`, and each file's SHA-256 |
| `GET`, `PUT`, `DELETE /designs/:id/files/:name` | designer | One file, as the body |
| `POST /designs/:id/preview/:name` | designer | What the body would change as that file, which may be `dyes.txt`. It saves nothing, and gets its upload's 409 if the design or the workshop has no room for the file |
| `GET`, `POST /cloths` | artisan | Lists cloths, or starts one from `{name, design}`. A wrong or unknown design also needs `"accept_flaws": true`, since a trial cloth is how a workshop learns a combination |
| `GET`, `DELETE /cloths/:id` | designer | A cloth, its files and `steps_done`. It can be deleted once it's finished |
| `POST`, `DELETE /cloths/:id/steps/:n/done` | artisan | Records the next step, or takes back the last. Only a designer may take back someone else's |
| `POST /cloths/:id/finish` | artisan | Marks it finished. With some steps recorded but not all, it gets 409 `steps_left` unless the body has `"abandon": true` |
| `POST /cloths/:id/dyes` | designer | Gives a finished cloth the workshop's dye table as it is now |
| `GET /designs/:id/check`, `/cloths/:id/check` | | The check |
| `GET /designs/:id/originals`, `/cloths/:id/originals` | | A ZIP of the chart, the bath order, its layers and the dye table, in the order of their names. Two with the same version are the same, byte for byte. An inconsistent design gets 409 |
| `GET /designs/:id/steps`, `/cloths/:id/steps` | | The bath order's steps |
| `GET /designs/:id/steps/:n`, `/cloths/:id/steps/:n` | | One step's sheet |
| `GET /designs/:id/cells/:row/:column`, `/cloths/:id/cells/:row/:column` | | One cell's history |

An error is `{error, message}`.

**A list** returns up to 50 `items`, or as many as `?limit=` says. A limit that isn't from 1 to 200 gets 400.
If there are more items, it also has `next`, which you send as `?from=` to get the following page. A listed
design or cloth has no `files`.

**To retry a write safely,** send it with an `idempotency-key` header that you make up, and send the same
one with the retry. That works for founding a workshop, and for every write under one. A key belongs to
your account, and lasts a day.
- The same request under the same key gets its first reply, and isn't done again.
- A different request under that key gets 409 `key_reused`.
- A request that was refused doesn't use up its key.
- Once you leave a workshop or are removed, the replies to your earlier writes aren't sent again, in any workshop. Such a retry gets 409 `already_done`, or 404 if it starts a cloth in the workshop that you left.

**A design's `version`** changes with any of its files, or the dye table. Checks, sheets and previews return it,
and so does a ZIP's `x-design-version` header. Send it as `?if_version=` when you change the design or
start a cloth, and you get 409 if it's out of date. A new cloth may also have `if_version` in its body.
For `PUT /dyes` and `POST /cloths/:id/dyes`, send the SHA-256 of the workshop's table. Deleting a cloth
takes no version.

So that a version is never lost on the way, a write under `/workshops/:workshop` gets 400 if it has an
`If-Match` header, or a query parameter that its route doesn't take. So does a DELETE, or
`POST /cloths/:id/dyes`, whose body is neither empty nor `{}`. The message says what wasn't taken. A GET or
a preview ignores those. `If-None-Match` and `If-Unmodified-Since` are always ignored, so they protect nothing.

**A check** has a `verdict` of `right`, `wrong`, `unknown` or `inconsistent`. One wrong cell makes it `wrong`,
even if others are unknown. A design is checked against today's dye table, and a cloth against its own.
- `problems` are the files that are `missing` or `misaligned`. They make it inconsistent, and then no color is given.
- `warnings` are the layers that are `unused`, or reach `off_the_cloth`.
- `areas` are connected cells with the same flaw. Each has its `intended` color, its real `color` or the `missing` combination, and its bounds, counted from 1 in the chart's grid. The 1,000 largest are listed, out of `area_count`.
- `missing_combinations` are the lines that the dye table needs next.
- `map` is the chart with `-` for right, `X` for wrong and `?` for unknown.

**A preview** has the checks `before` and `after`. If both are consistent, it also has `changes`, whose
areas and map show the cells that are `fixed` (`+`), `spoiled` (`!`), otherwise `altered` (`~`) or
`added` by a new chart (`*`).

**A preview of `dyes.txt`** also has `other_designs`, since its upload changes the table for them all.
That's the `id` and `name` of each other design that could meet a changed combination, in the order of
`GET /designs`. Preview those in turn, as a listed design may turn out unchanged.
- A combination is changed if the two tables give it different results, or only one has it.
- What a design could meet goes by its bath order and today's table alone, whatever its wax does. It begins with the cloth's color. In each bath, every color so far meets the dye, and the table's results are added to those colors.
- A design with no readable bath order isn't listed, and nor is any cloth.
- The list is there even if it's empty, or the previewed design is inconsistent.
- The list is of that moment. A table's `if_version` doesn't notice a design that's added or edited between the preview and the upload.

**A new chart** is laid over the old one by its marks.
- Only the marks on layers that the bath order names count, each digit once. If it names no layer, all the marks that the charts share count.
- The new chart is slid so that as many of those as possible lie on the old chart's. Of slides that tie, the one that matches the lowest mark is taken.
- If no mark counts, the top left corners meet.

The files can't always settle what moved. If you move most of the marks that count, or the lowest of
those that tie, the preview takes it that the cloth moved and they stayed. Its `changes` may then list
cells that come out as before, and miss some that don't. The checks `before` and `after` don't depend on this.

**Steps** are numbered from 1, without the `cloth` line. Each has its `step`, an `action` of `wax`, `remove`
or `dye`, and its `layer` or `dye`. A cloth's come from its own files. An inconsistent design gets 409
`inconsistent`, and a step or a cell of cloth that doesn't exist gets 404.

**A sheet** has its step's fields, and three maps on the chart's grid.
- `work` has `#` on the bare cells to wax, the waxed cells to clear, or all bare cells in a bath, and `-` elsewhere. `cells` counts them.
- `wax` has `#` for waxed and `-` for bare, after the step.
- `colors` has each cell's letter after the step, even under wax, or `?` if it's unknown. `legend` lists that map's colors as `{letter, color}`, in reading order.

A color keeps one letter on every sheet, which is its first in the chart's legend. Others take the letters
that the legend leaves free, a-z and then A-Z, as they first appear: the bare cloth's, and then step by
step in reading order. Once those run out, they get `*`.

**A cell's history** has its `intended` color, and all the `steps`. Each also has `waxed`, and the `color`
or the `missing` combination, after that step. Rows and columns are counted as in a check's areas.

**A cloth's record** is counted by `steps_done`. In its steps and sheets, a recorded step has `done`, with
the account that recorded it as `by`, and the time as `at`. Recording a step or taking one back returns the
cloth, or else the first of these that applies:
1. 404, if there's no such step.
2. 409 `finished`, if the cloth is.
3. 409 `out_of_order`, unless it's the next step to record, or the last to take back.
4. 403, if an artisan takes back someone else's.

Recording the last step doesn't finish the cloth.

**Bringing a cloth's table up to date** lets a trial show its colors once the line that it lacked is added.
`POST /cloths/:id/dyes` needs no body, and returns the cloth. It takes the workshop's whole table, whatever
the verdict is then and whatever has become of its design, and gets a new `version`. Its check, sheets,
histories, files and ZIP go by that table until you ask again. The one that it had is dropped, unless
something else holds it. The first of these that applies changes nothing:
1. 409 `changed`, if `?if_version=` is out of date.
2. 200, if the cloth already has that very table.
3. 409 `in_progress`, if it's neither finished nor abandoned, since it has to keep the files that it started with.

**Limits.** A file may take 128 KiB, a grid 300 by 300 cells, a bath order 100 steps, and a design 120
files. A workshop may have 500 people, 1,000 designs, 10,000 cloths and 5,000 different files, and an
account may found 20 workshops. All stored data has to fit in memory.

## What's proved, and what's tested
A proof holds for all inputs, but every proof here has these gaps:
- It takes each file as the server reads it, so it wouldn't catch a line or a color's name that's misread.
- It ends before a reply is written as JSON or as a ZIP.
- Unless it speaks of a route, it's about the code that does the job. That the route hands that code the right things, and passes on its answer, is mostly only tested.
- It trusts sign-in, the store and the server library.

The rules are numbered as in NOTES.md.

1. **Wax keeps a color.** *Proved:* A layer acts on just the cells under its `#`, and a waxed cell keeps its
   color until a step removes its wax.
2. **Nothing is guessed.** *Proved:* A cell is unknown just if it met a missing combination while bare.
   `missing_combinations` has just the first that each such cell met.
3. **The verdict is true.** *Proved:* A design is consistent just if the files that it needs are there, can
   be read and line up. It's then dyed by its own table and steps. It's `right` just if every cell comes out
   as intended, and `wrong` just if one is known not to. A check's route gives that verdict for the stored
   files of one moment. A file that's called missing or misaligned really is. *Not proved:* The tally,
   areas, map and warnings are only tested. So are which files are called unreadable, and that every problem
   is listed.
4. **A cloth keeps its files.** *Proved:* It starts with just the checked files that it needs. Its design
   has to be unchanged, match any `if_version`, and be right or have its flaws accepted. Nothing else in the
   check holds it back. No route deletes a cloth in progress, changes its files or its version, or edits or
   removes a stored file that any cloth holds. *Not proved:* That a cloth outlasts a crash, or opens if an
   older release stored it, is only tested.
5. **A download is one whole set.** *Proved:* A design's route packs just the files that its cloth needs,
   from one moment, and they fit together. A cloth's route packs just its own. *Not proved:* It's only
   tested that an upload is stored byte for byte, and that two ZIPs of one version are the same.
6. **A preview is true.** *Proved:* Its verdicts are those before and after that one replacement, and it has
   `changes` just if both are consistent. It lays the charts as under "A new chart", which may not be how
   the cloth really lies. The cells that then differ are found, counted and labeled exactly. The compiler
   checks that it saves nothing. *Not proved:* Its areas and map are only tested. So are that it compares
   the right two designs, and that it matches its upload, even in being refused for lack of room.
7. **An unused mark changes nothing.** *Proved:* In a design with layers, a preview finds no change if their
   marks stay put and every cell comes out as it did. *Not proved:* That moving another mark leaves the
   cells as they were is only tested.
8. **A table changes only the listed designs.** *Proved:* If a bath order is judged safe from a new table,
   that table changes none of its cells, whatever its wax does. *Not proved:* That `other_designs` has all
   the rest, and none that it needn't, is only tested.
9. **Sheets and histories agree.** *Proved:* After each step, a cell's history agrees with the cloth that
   the sheet is drawn from, and both end as the check does. A step's work is just the cells whose wax it
   changes, or the bare ones in a bath. No two colors share a letter, other than `*`. *Not proved:* Drawing
   the maps and the legend is only tested. So are which letter a color gets, and that the routes use the
   right files, step and cell.
10. **A record stays in order.** *Proved:* On any route, it starts empty, and changes only by gaining its
    next step, in the caller's name and at that time, or by losing its last. An artisan can't take back
    someone else's. A finished cloth stays finished, with the same record. Until then the next step can
    always be recorded, and the last taken back by someone who's allowed to. Finishing is refused just if
    some steps are recorded but not all, and the cloth isn't abandoned. *Not proved:* Which refusal comes
    first, reading `abandon`, and that the route passes on the right step are only tested.
11. **A cloth has one table.** *Proved:* On any route, a finished cloth's files and version change only when
    a designer or an owner gives it the workshop's table. That changes nothing else about it, and no other
    cloth, design or workshop. It's refused just if `if_version` is out of date, or the cloth is in progress
    and has another table. Nothing changes then, or if it has the table already. *Not proved:* It's only
    tested that its version then differs, that its sheets and histories go by the same table as its check
    and ZIP, and which refusal it gets.
12. **Roles are obeyed.** *Proved:* On any route, a workshop is changed only as the caller's role allows,
    and its name, files, designs and cloths are opened only for its people. *Not proved:* Who sees the list
    of people is only tested, and so is that someone who has left can't get an old reply by a retry.
13. **Outsiders learn nothing.** *Not proved:* Beyond rule 12, this is only tested, by comparing an
    outsider's replies with and without a dye table, a design or a cloth.
14. **The join code is needed.** *Proved:* While one is set, `POST /join` signs up only someone who sends
    that very text. The compiler checks that no other route calls the library to sign someone up. *Not
    proved:* Reading the code, its least length, and that it isn't shown or logged are only tested.
15. **No version is ignored.** *Not proved:* This is only tested, by sending every write under a workshop
    parameters, an `If-Match` and bodies that it doesn't take.

A few more things are proved. A grid's marks are just its digits, a chart's cloth is just the cells that have
a legend's letter, and a layer's alignment is found whenever there is one. `PUT /dyes` never stores a table
that has no combination, though it's only tested that it takes every other good one.

Some rules are checked on every change, and aren't proved. Those are the quotas, that a workshop has an owner,
and that each file is stored under its own hash, for just as long as something holds it. So rules 4 and 5 also
rest on those checks, and on SHA-256.

Everything else is only tested, such as the rest of reading the files, versions, lists, tokens, retries,
simultaneous requests, and that a valid request gets through its route.

`stet prove` proves the claims, and `stet test --scripts` runs the tests. Those in src/scenes/ run the whole
server. Generated designs are compared with the plain model in src/model.tests, and a cloth's record with
the one in src/scenes/records.tests. test/largest.py runs the largest designs through the built server, where
a preview takes about 2 s and 160 MB and a sheet under 1 s. It also sends requests that take about as long as
the server's usual CPU limit, and slow/near_cpu_limit.sh sends many more of those. test/most_designs.py
previews a table for 1,000 designs with the largest bath orders, which takes about 3 s.
