# Notes

## Open questions
- **Which number is the exposure?** The spec doesn't say, and variation alone can't tell a take from
  a lighting pass. We go by the word before the number, and without one we lean toward "exposure",
  since that mistake makes a renumbering less tidy, while the other would split a pose.
- **Does "exactly the original names" include their order, and repeats?** We take a listing to be a
  set of files, so neither is kept.

## Rules that must always hold
1. Expanding the printed ranges gives back exactly my names, leading zeros included.
2. The names are grouped just as a plain version would group them, in whatever order I list them.
3. Every missing frame, incomplete pose and mixed padding is reported, and no file that I have is
   called missing.
4. Renumbering keeps all exposures of one pose together, and keeps the poses in their order.
5. Renumbering never overwrites a name that's still in use.
