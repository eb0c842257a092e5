# Notes

## Open questions about the spec
None.

## Rules that must always hold
1. A waxed cell never changes color until its wax is removed.
2. A dye combination that's missing from our table is reported as unknown, and never guessed.
3. A design is called right only if every layer lines up and every cell comes out as its chart says.
4. A cloth in progress keeps the exact files that it started with.
5. What I download is one whole set that fits together, byte for byte as it was uploaded.
6. A preview shows just what the replacement would do, and changes nothing.
7. Only a workshop's own people see or change its work, and each only as their role allows.
8. An outsider can't tell what a workshop holds.
9. While a join code is set, nobody gets an account without it.
10. If the bath order names layers, then moving a mark that none of them has, within the chart's margin,
    is never previewed as a change.
11. A preview is refused for lack of room just when its upload would be.
12. A cloth's recorded steps are always its first ones, with none skipped, repeated or past its last.
    Once it's finished, they never change.
13. Sheets and a cell's history agree with each other, and end in just the colors and unknowns that the
    check finds.
14. A cloth's check, sheets and ZIP always go by one and the same dye table.
15. Bringing a cloth's table up to date leaves its chart, bath order, layers and record as they were, and
    changes no other cloth, no design and not the workshop's table.
16. Nothing of ours is replaced or deleted by a request with a query parameter, an `If-Match` or a body
    that was ignored.
17. Uploading a table changes no cell of any design but the one that it was just previewed on and those
    that the preview listed.
18. Two ZIPs with the same version are the same, byte for byte.

## Other rules that a user would notice
- A cloth starts from a design that would come out wrong or unknown only if the artisan says
  `accept_flaws`, since a trial cloth is how a workshop learns a combination that it lacks.
- The dye table is one of the files that a cloth starts with. A cloth is checked against that table
  until it's finished and brought up to date, and a design against today's.
- A cloth that takes a new table gets the version of the files that it then has. That differs from its
  design's if the design has an unused layer, and going back to an earlier table may bring back an earlier
  version.
- A cloth in progress may not take a new table. It gets 409 `in_progress`, even with no step recorded,
  unless it already has that very table.
- An abandoned cloth is finished, so it can be brought up to date too.
- A layer is only slid, and never turned or flipped. One whose marks don't then fit is reported.
- A design has one bath order, which names its layers, so one grid can both put wax on and take it off.
- A cell that's unknown stays unknown, and is reported with the first combination that it lacked. So
  adding that line to the table may bring up the next.
- One wrong cell makes a design's verdict `wrong`, even if others are unknown.
- One removal takes off all of a cell's wax, and removing wax from a bare cell does nothing.
- Cells that only touch at a corner are in different areas.
- A file that can't be read is refused with its line. One that merely doesn't fit the others is
  stored, so that files can be uploaded in any order.
- A stored file with a lone CR or the like inside a line isn't flagged. It's refused as an upload, but
  if an older release took it, that's still read as one line, so a comment can hide a step. Uploading
  it again finds that out.
- If an older release took a color's name that has only invisible characters, it's still read as the
  color `""`. Uploading that file again finds it out.
- A layer may be named `aux.txt`, `con.txt` or `nul.txt`, though Windows may not unpack those.
- A dye table may repeat a combination, but not with another result. If a stored one does, that
  combination is unknown.
- A new workshop's empty table can be downloaded, and kept by a cloth, but not uploaded again.
- A replaced file is gone, unless a cloth holds it. Designs have no history, and nor has a cloth's table.
- Deleting a design leaves its cloths and their files.
- The room that a preview checks is a design's 120 files and a workshop's 5,000. It doesn't foresee a
  507 from a server whose memory or disk is full.
- A preview's `other_designs` are those of that moment. A table's `if_version` doesn't notice a design
  that's added or edited between the preview and the upload.
- If an older release took a table that can't be read, a preview of its replacement lists every other design
  that has a readable bath order, since each may gain its colors.
- In a preview of a new chart, positions are the new chart's, and cells that it drops are only counted.
- An inconsistent design's sheets get 409 `inconsistent` even for a step or a cell that it doesn't have.
- A step with nothing to do is still listed, and has to be recorded like any other.
- A step that's taken back leaves no trace. Recording it again gives it a new `by` and `at`.
- Only `"abandon": true` in a JSON object abandons a cloth. Any other body counts as none, even one
  that can't be read, and so never gets 400.
- The 400 for what a write doesn't take comes after 401, and before its role, its version or its
  `idempotency-key` is looked at. A body counts as `{}` even with spaces and line breaks. Any body over
  64 KiB gets 413 there. Recording a step ignores its body, since it replaces nothing.
- Anyone with an account may found a workshop, and its owners add the others by their account ids.
  People needn't accept being added, so someone who knows their id can make them its last owner.
- There's no quota in bytes. One account can store over 12 GB, and once memory is full every
  workshop's new work gets 507.
- While a join code is set, it's checked before anything else in a sign-up's body, so a body that
  can't be read gets 403 `bad_code` too. Wrong codes aren't counted or slowed down.
- A workshop's last owner can't leave or step down. Accounts and workshops can't be deleted.
- Once someone leaves a workshop or is removed, the replies to their earlier writes aren't sent again,
  in any workshop. A retry under an old `idempotency-key` gets 409 `already_done`, and isn't done twice.
- An outsider gets 404 for a workshop, and someone whose role is too low gets 403. A request that's
  malformed may get 400 first, whether or not there's such a workshop.
- Eight checks, sheets, previews, ZIPs or starts of a cloth are worked on at once, and four for one
  account. The others wait up to 20 s, and then get 429. On an overloaded server they may also get 503
  or 504, or 507 if memory is short. They can be sent again. A preview of `dyes.txt` waits for its turn
  even if it's then refused.
