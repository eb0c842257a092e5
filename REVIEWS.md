# Reviews

## 2027-01-09, at 31c0e9f
One small bug was found, and none that loses data or shows a workshop to an outsider.

### Bug: a color's name that's only an invisible character is taken as a color
**Input.** With the flower in example/, send this to `PUT /dyes`. Its last line looks blank after the `=`,
where it has one zero-width space (U+200B), as pasted text may.

    printf 'white + yellow = yellow\nwhite + indigo = blue\nyellow + indigo = \342\200\213\n'

**Right answer.** 400 `bad_file`, "line 3: a color's name is missing", as it gets without that character.
README.md says that color names ignore invisible characters. The table gives no color for
`yellow + indigo`, so a check shouldn't give one either (rule 2).

**What it did.** It stored the table with 200. The check is then `wrong`, with 20 cells of `"color": ""`,
none unknown, and no `missing_combinations`. `/cells/2/2` ends in `""`, and step 5's legend has a letter for it.
The other files take such a name too:
- If the chart's `g = green` becomes `g = ` and a soft hyphen (U+00AD), that design is `right`, and a cloth
  starts without `accept_flaws`, though neither file names a color for those 20 cells.
- `dye ` and one of U+200B, U+2060, U+FEFF, U+00AD, U+180E or U+3164 is previewed as a bath of `""`.

### For the owner to decide
Each of these was seen, and could hurt someone. README.md or NOTES.md allows or names all but the last.
1. **A new chart's preview can list changes that aren't there.** Take the chart `1.. / wbb / 2..`, with one
   layer on each mark, and move only the `1` a column right. Every cell comes out as before, but the preview
   has one added, one altered and one removed. In another design, where two right cells both became wrong,
   it called one `spoiled` and the other `added`. The checks `before` and `after` were right both times.
2. **One slip empties the dye table, and the old one is gone.** `PUT /dyes` with no body gets 200. So does
   example/dyes.txt without its line breaks, as `curl -d @dyes.txt` sends it, since it's then one comment.
3. **Finishing can't be undone, and any artisan may do it.** An artisan finished the owner's new cloth, with
   no body. No step can be recorded after that, and a designer may change its table or delete it.
4. **Anyone who knows your account's id can add you to their workshop.** One stranger made an artisan its
   last owner, who then couldn't leave. By adding and removing her, he also made her retry in her own
   workshop get 409 `already_done`, and not its first answer.
5. **There's no quota in bytes.** A new account stored 150 MB in 9 s, and the server then used 200 MB of
   memory. `JOIN_CODE` keeps strangers out, but 3,000 wrong guesses at it in a row were all answered.
6. **A step can still hide in a bath order that an older release took.** One that ends `# last`, a lone CR
   and `dye black`, stored by 14e4708, is `right` today, and its sheets leave out that bath.
7. **A cloth in progress can't take a new table.** It gets 409 `in_progress`, which agrees with SPEC.md.
   That question is still open in NOTES.md.
8. **Case isn't ignored for a Turkish i.** `cloth KIRMIZI` doesn't match a table's `kırmızı`. It's reported
   as unknown, so no wrong color is given.

### What was tried
All of it was through the built server.
- 600 drawn designs against a separately written model: checks, areas, warnings, every sheet and its letters,
  histories, ZIPs and previews. Each also as a cloth, after its design changed, and after it took a new table.
- Odd spaces, invisible and control characters, UTF-16, doubled and empty files, uploads cut short, one text
  as both a layer and a table, extreme step and cell numbers, and odd forms of `if_version`.
- A stranger on the workshop's routes, other people's ids and page cursors, wrong join codes, and retries
  after a restart, a demotion and a removal. Eight callers recording one step, or starting one cloth under one key.
- Six kills during writes, which lost none of 883 cloths or their steps. A data folder behind a link works.
  One that's cut short, damaged or already in use is refused. Cloths stored by 14e4708 still open and update.
- The limits: 5,000 files, 10,000 cloths, and 120 files of 300 by 300 with 100 steps, whose preview took
  0.7 s. 150 of those previews at once all got 200 within 22 s, and the server's memory peaked at 2.2 GB.

## 2027-01-09, at 0196e32
This looked where the review above didn't, and found no new bug. The bug above is still there.

### For the owner to decide
Each of these was seen, and could hurt someone. README.md and NOTES.md warn of none of them.
1. **A preview of `dyes.txt` covers one design, but its upload changes them all.** With `yellow + indigo = olive`,
   an all-blue design's preview had no changed cell. That upload then turned the flower from `right` to `wrong`.
2. **A version that's sent in the wrong way is ignored, and the change goes ahead.** A stale one as
   `?if-version=`, `?ifVersion=` or an `If-Match` header replaced a file, with 200. So did `{"if_version": "stale"}`
   as a body, which is how a new cloth may send it: `DELETE /designs/:id` deleted the design, and
   `POST /cloths/:id/dyes` replaced the cloth's table. None of those can be undone.
3. **No route changes or resets a password.** Whoever learns one can keep logging in, and if it's an owner's,
   can remove the other owners. A sole owner who forgets theirs can never add or remove anyone again once
   their token ends. The server's log says that's after 30 days, and 20 later logins ended one too.
4. **Marks for the direction of text are refused in a color's name, and not ignored.** `yellow + indigo = green`
   followed by U+200E or U+200F, as Arabic or Hebrew text may have, gets 400 about "a control character" that
   can't be seen. That's deliberate and gives no wrong color, but README.md says invisible characters are ignored.
5. **Two ZIPs of one version of a design may differ.** After the flower's chart.txt was uploaded again unchanged,
   its ZIP had the same name and version, but other bytes, so comparing ZIPs by hash would show a change.

### What was tried
All of it was through the built server.
- Memory filled under `STET_MEMORY=300M`, with a restart while full, and a full disk imitated by a limit on file
  size. Writes got 507 or 503, reads went on, nothing was lost, and writes worked again once there was room.
- Six workshops making about 470,000 random requests against a model, with every cut-off write retried under its
  key, through 30 kills and stops and several rewrites of the store's log. Files, records and ZIPs all matched.
- 23,000 characters in a color's name against Python's case folding and normal forms, odd characters around the
  lines of each kind of file, and names of 128 KiB. One quibble: 60 bytes of Bengali U+09DF count as too long.
- 10,000 cloths of 103 files each, where every write still took under 5 ms. Races at the limits on people, designs
  and workshops, paging while rows are deleted, and chunked uploads at 128 KiB and one byte more.
- 100 of the largest previews at once with 256 MB to 2 GB of memory, which the server outlived, though at 256 MB
  even one gets 507. Callers who hang up mid-preview. Under two accounts' flood, a third's sheets took under 1 s.
- Logging out across a restart, one key used by two callers or for two requests, passwords and tokens in the log
  or the data, a copy of a running server's idle data folder, `unzip` and `jar`, and README.md's "Try it".

Not tried: anything that takes moving the clock, such as a retry after its key has expired.
