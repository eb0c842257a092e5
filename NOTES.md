# Notes

## Open questions about the spec
SPEC.md is a brief, so these were decided here. The owner may want them otherwise.
- **May a cloth be started from a design that would come out wrong or unknown?** Only if the artisan
  says `accept_flaws`, since a trial cloth is how a workshop learns a combination that it lacks.
- **Is the dye table one of the files that a cloth starts with?** Yes. A cloth is always checked
  against the table of that day, and a design against today's.
- **Does aligning a layer include turning or flipping it?** No. A layer is only slid, and one whose
  marks don't then fit is reported.
- **Does each layer carry its own place in the bath order?** No. A design has one bath order, which
  names its layers, so one grid can both put wax on and take it off.
- **Who may use a workshop?** Anyone may sign up and found one, and its owners add the others by
  their account ids.

## Rules that must always hold
1. A waxed cell never changes color until its wax is removed.
2. A dye combination that's missing from our table is reported as unknown, and never guessed.
3. A design is called right only if every layer lines up and every cell comes out as its chart says.
4. A cloth in progress keeps the exact files that it started with.
5. What I download is one whole set that fits together, byte for byte as it was uploaded.
6. A preview shows just what the replacement would do, and changes nothing.
7. Only a workshop's own people see or change its work, and each only as their role allows.
