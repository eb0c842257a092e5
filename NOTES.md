# Notes

## Open questions about the spec
None.

## Rules that must always hold
1. A waxed cell never changes color until its wax is removed.
2. A dye combination that's missing from our table is reported as unknown, and never guessed.
3. A design is called right only if every layer lines up and every cell comes out as its chart says.
4. A cloth in progress keeps the exact files that it started with.
5. A download is one whole set that fits together, byte for byte as it was uploaded. Two ZIPs with the
   same version are the same, byte for byte.
6. A preview shows just what the replacement would do, and changes nothing. It's refused for lack of room
   just when its upload would be.
7. If the bath order names layers, then moving a mark that none of them has, within the chart's margin,
   is never previewed as a change.
8. Uploading a table changes no cell of any design but the one that it was just previewed on and those
   that the preview listed.
9. Sheets and a cell's history agree with each other, and end in just the colors and unknowns that the
   check finds.
10. A cloth's recorded steps are always its first ones, with none skipped, repeated or past its last.
    Once it's finished, they never change.
11. A cloth's check, sheets and ZIP always go by one and the same dye table. Bringing that table up to date
    leaves its chart, bath order, layers and record as they were, and changes no other cloth, no design and
    not the workshop's table.
12. Only a workshop's own people see or change its work, and each only as their role allows.
13. An outsider can't tell what a workshop holds.
14. While a join code is set, nobody gets an account without it.
15. Nothing of ours is replaced or deleted by a request with a query parameter, an `If-Match` or a body
    that was ignored.

## Other rules that a user would notice
**Files**
- A file that can't be read is refused with its line. One that merely doesn't fit the others is stored,
  so that files can be uploaded in any order.
- A dye table may repeat a combination, but not with another result.
- A file that an older release took isn't flagged for what would be refused today, and only uploading it
  again finds that out. A lone CR or the like stays inside its line, so a comment can hide a step. A name
  with only invisible characters is the color `""`, and a combination with two results is unknown. If such a
  table can't be read at all, a preview of its replacement lists every other design that has a readable
  bath order.
- A file that's replaced or deleted is gone, unless a cloth holds it. So designs and a cloth's table have
  no history, and deleting a design leaves its cloths and their files.

**Checks and previews**
- One layer's grid can both put wax on and take it off. One removal takes off all of a cell's wax, and
  does nothing to a bare cell.
- A cell that's unknown stays unknown, and is reported with the first combination that it lacked. So
  adding that line to the table may bring up the next.
- Cells that only touch at a corner are in different areas.
- In a preview of a new chart, positions are the new chart's, and cells that it drops are only counted.

**Cloths**
- A step with nothing to do is still listed, and has to be recorded like any other.
- A step that's taken back leaves no trace. Recording it again gives it a new `by` and `at`.
- Only `"abandon": true` in a JSON object abandons a cloth. Any other body counts as none, even one
  that can't be read, and so never gets 400. Recording a step ignores its body, since it replaces nothing.
- A cloth that takes a new table gets the version of the files that it then has. That differs from its
  design's if the design has an unused layer, and going back to an earlier table may bring back an earlier
  version.

**People**
- Anyone with an account may found a workshop, and its owners add the others by their account ids.
  People needn't accept being added, so someone who knows their id can make them its last owner.
- A workshop's last owner can't leave or step down. Accounts and workshops can't be deleted.

**Which refusal comes first**
- An outsider gets 404 for a workshop, and someone whose role is too low gets 403. A request that's
  malformed may get 400 first, whether or not there's such a workshop.
- The 400 for what a write doesn't take comes after 401, and before its role, its version or its
  `idempotency-key` is looked at. A body counts as `{}` even with spaces and line breaks. Any body over
  64 KiB gets 413 there.
- An inconsistent design's sheets get 409 `inconsistent` even for a step or a cell that it doesn't have.
- While a join code is set, it's checked before anything else in a sign-up's body, so a body that
  can't be read gets 403 `bad_code` too.

**A full or busy server**
- There's no quota in bytes. One account can store over 12 GB, and once memory is full every workshop's new
  work gets 507. A preview doesn't foresee that, or a full disk. The room that it checks is a design's 120
  files and a workshop's 5,000.
- Eight checks, sheets, previews, ZIPs or starts of a cloth are worked on at once, and four for one
  account. The others wait up to 20 s, and then get 429. On an overloaded server they may also get 503
  or 504, or 507 if memory is short. They can be sent again. A preview of `dyes.txt` waits for its turn
  even if it's then refused.
