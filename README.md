# Wax layers for batik designs

An HTTP store for a batik workshop's designs. It aligns a design's wax layers, dyes the cloth by the
workshop's own table, and reports the areas that would come out wrong or unknown. Designers preview a
replacement before they upload it, and a cloth in progress keeps the files that it started with. Artisans
get a sheet for each step, and record the steps as they do them. A finished cloth can take a newer dye table.

    stet build && tmp/main    # serves http://127.0.0.1:8080, and keeps its data in data/

`HOST`, `PORT` and `DATA` change those.

**Set `JOIN_CODE` whenever strangers can reach the server.** Without it anyone may sign up and fill the
server's memory, and then every workshop's new work is refused. With it, `POST /join` also needs exactly
that text as `code` in its body, or it gets 403 `bad_code`. It has to be at least 16 bytes, or the server
won't start. Guesses aren't limited, so choose a random one, as from `openssl rand -hex 16`. Change it and
restart if it gets out. Accounts that already exist, their tokens and logging in aren't affected.

## Try it
This uses the small flower in example/, and needs curl and Python.

```sh
api=http://127.0.0.1:${PORT:-8080}
field() { python3 -c "import json, sys; print(json.load(sys.stdin)['$1'])"; }
token=$(curl -s $api/join --json '{"name": "ann", "password": "a long password"}' | field token)
call() { curl -s -w '\n' -H "Authorization: Bearer $token" "$@"; }

workshop=$api/workshops/$(call $api/workshops --json '{"name": "Solo"}' | field id)
call -T example/dyes.txt $workshop/dyes
id=$(call $workshop/designs --json '{"name": "Flower"}' | field id)
for name in chart baths petals heart tips; do
  call -T example/$name.txt $workshop/designs/$id/files/$name.txt | field version
done
call $workshop/designs/$id/check

# What if the heart's wax were one cell to the left?
sed 's/\.#/#./' example/heart.txt | call --data-binary @- $workshop/designs/$id/preview/heart.txt

cloth=$(call $workshop/cloths --json '{"name": "Sarong", "design": "'$id'"}' | field id)
call -o tmp/sarong.zip $workshop/cloths/$cloth/originals

# An artisan's round. Ann adds Adi, and from then on the calls are his.
adi=$(curl -s $api/join --json '{"name": "adi", "password": "another long password"}')
call -X PUT $workshop/people/$(echo "$adi" | field id) --json '{"role": "artisan"}'
token=$(echo "$adi" | field token)
sarong=$workshop/cloths/$cloth

call $sarong/steps
next=$(($(call $sarong | field steps_done) + 1))
call $sarong/steps/$next | python3 -m json.tool    # where the wax goes
call -X POST $sarong/steps/$next/done | field steps_done

call -X POST $sarong/steps/3/done                  # refused, since it would skip a bath
call -X POST $sarong/steps/2/done | field steps_done
call -X DELETE $sarong/steps/2/done | field steps_done    # it wasn't dyed after all
call $sarong/cells/2/5                             # how one tip comes to be blue

for step in 2 3 4 5; do call -X POST $sarong/steps/$step/done | field steps_done; done
call -X POST $sarong/finish | field finished_at
```

## The files
All are UTF-8 text, with lines that end in LF or CR LF. Color names ignore case, extra spaces of any kind
and invisible characters, and may take 60 bytes in lower case. A name that has nothing else is refused as a
missing one.

| File | What it holds |
|-|-|
| `dyes.txt` | The workshop's table, with lines such as `yellow + indigo = green`: the cloth's color, the dye and the result. Nothing is inferred, not even the reverse order or `blue + blue`. A new workshop's is empty, but an upload or a preview with no combination gets 400 `bad_file`. |
| `baths.txt` | The bath order: `cloth COLOR`, and then one `wax LAYER`, `remove LAYER` or `dye COLOR` on each line. |
| `chart.txt` | A legend with lines such as `g = green`, and then a grid of those letters. Its dots and marks aren't cloth. |
| Any other `NAME.txt` | A layer, which is a grid with `#` where wax goes on or comes off, and `.` elsewhere. NAME is up to 60 of a-z, 0-9, `-` and `_`. |

In the first two, a line that begins with `#` is a comment.

**Alignment marks** are digits. A grid needs at least one, and may use each once. A layer is slid
until all of its marks lie on the chart's marks of the same digits, so it may have margins of its own.
Use three that aren't in a line, and a layer that's flipped or turned will be caught.

## Routes
`POST /join` and `/login` take `{name, password}`, and return an account's `id` and a bearer `token`.
`/join` also takes the `code`, if one is set. `POST /logout` ends the session. `POST /workshops` founds
a workshop from `{name}`, and `GET /workshops` lists yours. The rest are under `/workshops/:workshop`. An
artisan may use every GET, a designer may do all that an artisan may, and an owner may do everything.

| Route | Who may write | What it does |
|-|-|-|
| `GET /people` | | Lists the workshop's people |
| `PUT`, `DELETE /people/:id` | owner | Gives an account a `{role}` of `owner`, `designer` or `artisan`, or removes it. Anyone may remove themselves |
| `GET`, `PUT /dyes` | designer | The dye table |
| `GET`, `POST /designs` | designer | Lists designs, or makes one from `{name}` |
| `GET`, `DELETE /designs/:id` | designer | A design's `version`, and each file's SHA-256 |
| `GET`, `PUT`, `DELETE /designs/:id/files/:name` | designer | One file, as the body |
| `POST /designs/:id/preview/:name` | designer | What the body would change as that file, which may be `dyes.txt`. It saves nothing, and gets its upload's 409 if the design or the workshop has no room for the file |
| `GET`, `POST /cloths` | artisan | Lists cloths, or starts one from `{name, design}`. A wrong or unknown design also needs `"accept_flaws": true` |
| `GET`, `DELETE /cloths/:id` | designer | A cloth, its files and `steps_done`. It can be deleted once it's finished |
| `POST`, `DELETE /cloths/:id/steps/:n/done` | artisan | Records the next step, or takes back the last. Only a designer may take back someone else's |
| `POST /cloths/:id/finish` | artisan | Marks it finished. With some steps recorded but not all, it gets 409 `steps_left` unless the body has `"abandon": true` |
| `POST /cloths/:id/dyes` | designer | Gives a finished cloth the workshop's dye table as it is now |
| `GET /designs/:id/check`, `/cloths/:id/check` | | The check |
| `GET /designs/:id/originals`, `/cloths/:id/originals` | | A ZIP of the chart, the bath order, its layers and the dye table, in the order of their names. Two with the same version are the same, byte for byte. An inconsistent design gets 409 |
| `GET /designs/:id/steps`, `/cloths/:id/steps` | | The bath order's steps |
| `GET /designs/:id/steps/:n`, `/cloths/:id/steps/:n` | | One step's sheet |
| `GET /designs/:id/cells/:row/:column`, `/cloths/:id/cells/:row/:column` | | One cell's history |

A list returns `items`, and `next` to send as `?from=`. An error is `{error, message}`.

A design's `version` changes with any of its files, or the dye table. Checks, sheets and previews return it,
and so does a ZIP's `x-design-version` header. Send it as `?if_version=` when you change the design or
start a cloth, and you get 409 if it's out of date. A new cloth may also have `if_version` in its body.
For `PUT /dyes` and `POST /cloths/:id/dyes`, send the SHA-256 of the workshop's table. Deleting a cloth
takes no version.

So that a version is never lost on the way, a write under `/workshops/:workshop` gets 400 if it has an
`If-Match` header, or a query parameter that its route doesn't take. So does a DELETE, or
`POST /cloths/:id/dyes`, whose body is neither empty nor `{}`. The message says what wasn't taken. A GET or
a preview ignores those.

**A check** has a `verdict` of `right`, `wrong`, `unknown` or `inconsistent`.
- `problems` are the files that are `missing` or `misaligned`. They make it inconsistent, and then no color is given.
- `warnings` are the layers that are `unused`, or reach `off_the_cloth`.
- `areas` are connected cells with the same flaw. Each has its `intended` color, its real `color` or the `missing` combination, and its bounds, counted from 1 in the chart's grid. The 1,000 largest are listed, out of `area_count`.
- `missing_combinations` are the lines that the dye table needs next.
- `map` is the chart with `-` for right, `X` for wrong and `?` for unknown.

**A preview** has the checks `before` and `after`. If both are consistent, it also has `changes`, whose
areas and map show the cells that are `fixed` (`+`), `spoiled` (`!`), otherwise `altered` (`~`) or
`added` by a new chart (`*`).

**A preview of `dyes.txt`** also has `other_designs`, since its upload changes the table for them all.
That's the `id` and `name` of each other design that could meet a changed combination, in the order of
`GET /designs`. Preview those in turn, as a listed design may turn out unchanged.
- A combination is changed if the two tables give it different results, or only one has it.
- What a design could meet goes by its bath order and today's table alone, whatever its wax does. It begins with the cloth's color. In each bath, every color so far meets the dye, and the table's results are added to those colors.
- A design with no readable bath order isn't listed, and nor is any cloth.
- The list is there even if it's empty, or the previewed design is inconsistent.

**A new chart** is laid over the old one by its marks.
- Only the marks on layers that the bath order names count, each digit once. If it names no layer, all the marks that the charts share count.
- The new chart is slid so that as many of those as possible lie on the old chart's. Of slides that tie, the one that matches the lowest mark is taken.
- If no mark counts, the top left corners meet.

The files can't always settle what moved. If you move most of the marks that count, or the lowest of
those that tie, the preview takes it that the cloth moved and they stayed. Its `changes` may then list
cells that come out as before, and miss some that don't. The checks `before` and `after` don't depend on this.

**Steps** are numbered from 1, without the `cloth` line. Each has its `step`, an `action` of `wax`, `remove`
or `dye`, and its `layer` or `dye`. A cloth's come from its own files. An inconsistent design gets 409
`inconsistent`, and a step or a cell of cloth that doesn't exist gets 404.

**A sheet** has its step's fields, and three maps on the chart's grid.
- `work` has `#` on the bare cells to wax, the waxed cells to clear, or all bare cells in a bath, and `-` elsewhere. `cells` counts them.
- `wax` has `#` for waxed and `-` for bare, after the step.
- `colors` has each cell's letter after the step, even under wax, or `?` if it's unknown. `legend` lists that map's colors as `{letter, color}`, in reading order.

A color keeps one letter on every sheet, which is its first in the chart's legend. Others take the letters
that the legend leaves free, a-z and then A-Z, as they first appear: the bare cloth's, and then step by
step in reading order. Once those run out, they get `*`.

**A cell's history** has its `intended` color, and all the `steps`. Each also has `waxed`, and the `color`
or the `missing` combination, after that step. Rows and columns are counted as in a check's areas.

**A cloth's record** is counted by `steps_done`. In its steps and sheets, a recorded step has `done`, with
the account that recorded it as `by`, and the time as `at`. Recording a step or taking one back returns the
cloth, or else the first of these that applies:
1. 404, if there's no such step.
2. 409 `finished`, if the cloth is.
3. 409 `out_of_order`, unless it's the next step to record, or the last to take back.
4. 403, if an artisan takes back someone else's.

Recording the last step doesn't finish the cloth. A retry under its `idempotency-key` gets its first answer.

**Bringing a cloth's table up to date** lets a trial show its colors once the line that it lacked is added.
`POST /cloths/:id/dyes` needs no body, and returns the cloth. It takes the workshop's whole table, whatever
the verdict is then and whatever has become of its design, and gets a new `version`. Its check, sheets,
histories, files and ZIP go by that table until you ask again. The one that it had is dropped, unless
something else holds it. The first of these that applies changes nothing:
1. 409 `changed`, if `?if_version=` is out of date.
2. 200, if the cloth already has that very table.
3. 409 `in_progress`, if it isn't finished, since it has to keep the files that it started with.

**Limits.** A file may take 128 KiB, a grid 300 by 300 cells, a bath order 100 steps, and a design 120
files. A workshop may have 500 people, 1,000 designs, 10,000 cloths and 5,000 different files, and an
account may found 20 workshops. All stored data has to fit in memory.

## What's proved, and what's tested
The proofs hold for all inputs, with these gaps:
- They take each file as the server reads it, so they wouldn't catch a line or a color's name that it misreads.
- They end before a reply is written as JSON or as a ZIP.
- Unless a rule speaks of a route, it's proved of the code that does the job. That the route hands that code the right things, and passes on its answer, is mostly only tested.
- They trust sign-in, the store and the server library.

**Proved of layers and dyes**
- A grid's marks are just the digits that are written in it. Given a chart's grid and legend, its cloth is just the cells that have a legend's letter, in that letter's color.
- An alignment puts every mark of the layer on the chart's, and is found whenever there is one. The layer then acts on just the cells that are under a `#`.
- A design is consistent just if its chart, dye table and bath order can be read, and every layer that the bath order names is there, can be read and lines up. Otherwise a problem is given. A file that's called missing or misaligned really is.
- A consistent design is dyed by its own table, and by just the steps of its bath order, in their order.
- A waxed cell keeps its color until a step removes its wax.
- A bare cell that meets a combination missing from the table ends as unknown, and no other cell does. `missing_combinations` has just the first one that each such cell met.
- `PUT /dyes` never stores a table that has no combination. That it takes every other good table is only tested.

**Proved of checks, downloads and previews**
- The verdict that a check's route returns is for the stored files of that design or cloth, read at one moment. It's `inconsistent` just if they don't fit. Otherwise it's `right` just if every cell comes out as intended, and `wrong` just if some cell is known not to.
- A design's download route packs just the files that its cloth needs, as they were stored at one moment. They fit together, and make the same cloth as the whole design. A cloth's download route packs just its own files.
- A preview's verdicts are those before and after that one replacement, and it has `changes` just if both are consistent.
- A preview lays one chart over the other by the rules under "A new chart".
- With the charts laid that way, it finds just the cells that differ, counts the changed and removed ones exactly, and rightly calls each `fixed`, `spoiled`, `altered` or `added`. If marks have moved, that way may not be how the cloth really lies.
- In a design with layers, a preview finds no change if the layers' marks stay put and every cell comes out as it did. That moving the chart's other marks leaves the cells as they were is only tested.
- If a design's bath order is judged safe from a new table, that table changes none of its cells, whatever its wax does. That `other_designs` has all the rest, and none that it needn't, is only tested.

**Proved of sheets and histories**
- A cell's history has its intended color. After each step, it has the cell's wax and its color or missing combination, by the same rules as a check.
- The cloth that a sheet is drawn from has each cell as its history does. After the last step, it has just the check's cells, colors and unknowns. Its work is just the cells whose wax the step changes, or the bare ones in a bath.
- No two colors are given the same letter, other than `*`. Drawing a sheet's maps and legend with those letters is only tested. So is which letter a color gets, and that it's the same on every sheet.

**Proved of cloths**
- A cloth starts only if its design still has the files that were checked, and any `if_version` matches. The design has to be right, or else consistent with its flaws accepted. Nothing else in the check holds back a right design.
- It starts with just the checked files that it needs, dye table included.
- On any route, a new cloth has its design's chart and bath order, its workshop's dye table, no other file that isn't the design's, and no step recorded.
- No route deletes a cloth that's in progress, or changes its version or which files it has. No route edits or removes a stored file that any cloth holds.
- On any route, a finished cloth's files change only when a designer or an owner gives it the workshop's dye table. Its version changes at no other time, and nothing else about it changes with them.
- Bringing a cloth's table up to date gives it the workshop's table, and keeps its other files. It changes no other cloth, design or workshop. That it drops no file that a design or a workshop still holds is checked on every call.
- That update is refused just if `if_version` is out of date, or the cloth is in progress and has another table. If it's refused, or the cloth already has the table, nothing changes.
- On any route, a cloth's record changes only by gaining the next step of its own bath order, in the caller's name and at that time, or by losing its last. An artisan can't take back someone else's. A finished cloth stays finished, and its record never changes.
- Until a cloth is finished, its next step can always be recorded, and its last taken back by someone who's allowed to. Finishing is refused just if some of its steps are recorded but not all, and it isn't abandoned.

**Proved of access**
- On any route, a workshop is changed only as the caller's role allows. Only an owner adds people, sets their roles or removes others, and an artisan can't change a design or the dye table.
- On any route, a workshop's name, files, designs and cloths are opened only for its people. That someone who has left can't get an old reply again by a retry is only tested.
- While a join code is set, `POST /join` signs up only someone who sends that very text.

**Checked, but not proved.** The compiler checks that a preview saves nothing, and that only `POST /join`
calls the library to sign someone up or add an account. A change to the data is refused unless each file
is stored under its own hash, and is stored for just as long as a cloth, a design or a workshop holds it.
That a hash always stands for the same text rests on that, and on SHA-256.
The quotas, and that a workshop has an owner, are checked in the same way.

**Only tested**
- The rest of reading the files: their lines, color names, legends, steps and dye tables.
- Warnings, which files are called unreadable, and that every problem is listed.
- That a preview hands the comparison the designs from before and after its replacement.
- A report's tally, the areas and maps of reports and previews, versions, JSON and ZIPs, and that two ZIPs of one version are the same.
- That the routes for steps, sheets and histories use the right files, step and cell, and each step's action, layer, dye and `done`.
- Which refusal a change to the record gets, that its route passes on the step that was asked for, and reading `abandon`.
- That a cloth's version differs once it has a new table, that its sheets and histories go by the same table as its check and ZIP, and which refusal an update gets.
- That a cloth which an older release stored still opens, by test/older_cloth.py.
- That an upload is stored byte for byte, and that a preview matches the real replacement, and is refused for lack of room just when its upload is.
- That a valid request gets through its route, who sees the list of people, and that an outsider can't tell what dye table, designs or cloths a workshop has.
- That a write is refused for a query parameter, an `If-Match` or a body that it doesn't take. That's tried on every write under a workshop.
- Reading the join code from the setting and from a request, its least length, and that it isn't shown or logged.
- Crashes, retries and simultaneous requests.

src/model.tests is a plain model of a small design. Generated designs are compared with it as reports,
as previews, as sheets, and through the server as they're edited, started and given new tables. A cloth's record has a
model too, in src/main.tests. test/largest.py runs the largest designs through the built server, where a
preview takes about 2 s and 160 MB and a sheet under 1 s, and then designs whose checks take about as
long as the server's usual CPU limit. slow/near_cpu_limit.sh sends many more of those. test/most_designs.py
previews a table for 1,000 designs with the largest bath orders, which takes about 3 s.
