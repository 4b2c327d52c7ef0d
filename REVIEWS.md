# Reviews

## 2027-01-09, after `--home` (6cf7c05)

**No bug found.** The built program was tried on:

- The 16 given cases, and 2,500 random tangles through `show` (with and without `--home`) and `same`,
  checked against a separate model. The extra moves matched a search, from all four corners.
- 1,600 plans against a search, and 600 sessions that mixed moves, `back`, `goal` and refused lines.
- 932 printed diagrams, by following each rope and working out the fraction from the crossings.
  Shaded ones were only looked at by eye.
- Odd tangles, options and names, invalid UTF-8, CRLF, a byte order mark, half a line at a time, a
  terminal, `lead` piped into itself, unreadable input, and full or closed output.
- Fractions with 65,000 digits in each part, a million rows and a line of five million moves, each in
  about 2 seconds or less. A session of 10,000 lines of `TTTR` took 15 seconds in all.

### For the owner to decide

1. **With `--home`, the whole undoing is often longer than it need be.** `show RRT --home` gives
   `R T R2 TRT`, 7 moves, where `R R R T` ends at zero with Ann at the top left in 4. There's a shorter
   way from at least 61 of the 153 positions that up to eight moves reach. The ticket asks for the
   usual moves first, so this follows it.
2. **`--home` sometimes twists,** which is the open question in NOTES.md. `show TT --home` adds `TRT`,
   where the ticket's words suggest one `R`. That would end at infinity, which SPEC.md rules out, so I
   would keep it as it is.
3. **A blank braille cell (U+2800) counts as visible in a name.** It's accepted as a whole name, and
   `Ann` followed by one is accepted beside `Ann`. Most fonts draw nothing for it, so the table then has
   a blank name, or two Anns. Unicode calls it a symbol, and it's unlikely to be typed by accident.
