# Notes

## Open questions about the spec
SPEC.md is a brief, so these were decided here. The owner may want them otherwise.
- **May a cloth be started from a design that would come out wrong or unknown?** Only if the artisan
  says `accept_flaws`, since a trial cloth is how a workshop learns a combination that it lacks.
- **Is the dye table one of the files that a cloth starts with?** Yes. A cloth is always checked
  against the table of that day, and a design against today's.
- **Does aligning a layer include turning or flipping it?** No. A layer is only slid, and one whose
  marks don't then fit is reported.
- **Does each layer carry its own place in the bath order?** No. A design has one bath order, which
  names its layers, so one grid can both put wax on and take it off.
- **Who may use a workshop?** Anyone may sign up and found one, and its owners add the others by
  their account ids.
- **Should sign-up be closed, or an account's storage be limited in bytes?** Neither is. The quotas
  let one stranger store over 12 GB, and once memory is full every workshop's new work gets 507.
- **Should a person have to accept being added?** They don't. Someone who knows their id can make them
  a workshop's owner and leave, and then they can't leave it.
- **Should a preview say that the upload wouldn't fit?** It doesn't count files, so the real upload
  still gets 409 if a design or a workshop is full.
- **When a new chart's marks disagree with the old one's, which decide?** The lowest. So moving just a
  mark 1 that no layer uses is previewed as a shift of the whole cloth, though the check is the same.
  Going by most of the marks, or by those that the layers use, would show no change.
- **Should a stored file with an odd line break be flagged?** It isn't. One with a lone CR or the like
  inside a line is refused as an upload, but if an older release took it, that's still read as one
  line, so a comment can hide a step. Uploading it again finds that out.
- **Should layers named `aux.txt`, `con.txt` or `nul.txt` be refused?** They're allowed, though Windows
  reserves those names and may not unpack them.

## Rules that must always hold
1. A waxed cell never changes color until its wax is removed.
2. A dye combination that's missing from our table is reported as unknown, and never guessed.
3. A design is called right only if every layer lines up and every cell comes out as its chart says.
4. A cloth in progress keeps the exact files that it started with.
5. What I download is one whole set that fits together, byte for byte as it was uploaded.
6. A preview shows just what the replacement would do, and changes nothing.
7. Only a workshop's own people see or change its work, and each only as their role allows.

## Other rules that a user would notice
- A cell that's unknown stays unknown, and is reported with the first combination that it lacked. So
  adding that line to the table may bring up the next.
- One wrong cell makes a design's verdict `wrong`, even if others are unknown.
- One removal takes off all of a cell's wax, and removing wax from a bare cell does nothing.
- Cells that only touch at a corner are in different areas.
- A file that can't be read is refused with its line. One that merely doesn't fit the others is
  stored, so that files can be uploaded in any order.
- A dye table may repeat a combination, but not with another result. If a stored one does, that
  combination is unknown. A new workshop's table is empty.
- A replaced file is gone, unless a cloth holds it. Designs have no history.
- Deleting a design leaves its cloths and their files.
- To preview a new chart, it's laid over the old one at the lowest mark that they share, even if their
  other marks then disagree, or else at the top left corner. Positions are the new chart's, and cells
  that it drops are only counted.
- A workshop's last owner can't leave or step down. Accounts and workshops can't be deleted.
- Once someone leaves a workshop or is removed, the replies to their earlier writes aren't sent again,
  in any workshop. A retry under an old `idempotency-key` gets 409 `already_done`, and isn't done twice.
- An outsider gets 404 for a workshop, and someone whose role is too low gets 403. A request that's
  malformed may get 400 first, whether or not there's such a workshop.
- Eight checks, previews, ZIPs or starts of a cloth are worked on at once, and four for one account.
  The others wait up to 20 s, and then get 429. On an overloaded server they may also get 503 or 504,
  or 507 if memory is short. They can be sent again.
