# Reviews

## 2027-01-09, after `--home` (6cf7c05)

**No bug found.** The built program was tried on:

- The 16 given cases, and 2,500 random tangles through `show` (with and without `--home`) and `same`,
  checked against a separate model. The extra moves matched a search, from all four corners.
- 1,600 plans against a search, and 600 sessions that mixed moves, `back`, `goal` and refused lines.
- 932 printed diagrams, by following each rope and working out the fraction from the crossings.
  Shaded ones were only looked at by eye.
- Odd tangles, options and names, invalid UTF-8, CRLF, a byte order mark, half a line at a time, a
  terminal, `lead` piped into itself, unreadable input, and full or closed output.
- Fractions with 65,000 digits in each part, a million rows and a line of five million moves, each in
  about 2 seconds or less. A session of 10,000 lines of `TTTR` took 15 seconds in all.

### For the owner to decide

1. **With `--home`, the whole undoing is often longer than it need be.** `show RRT --home` gives
   `R T R2 TRT`, 7 moves, where `R R R T` ends at zero with Ann at the top left in 4. There's a shorter
   way from at least 61 of the 153 positions that up to eight moves reach. The ticket asks for the
   usual moves first, so this follows it.
2. **`--home` sometimes twists,** which is the open question in NOTES.md. `show TT --home` adds `TRT`,
   where the ticket's words suggest one `R`. That would end at infinity, which SPEC.md rules out, so I
   would keep it as it is.
3. **A blank braille cell (U+2800) counts as visible in a name.** It's accepted as a whole name, and
   `Ann` followed by one is accepted beside `Ann`. Most fonts draw nothing for it, so the table then has
   a blank name, or two Anns. Unicode calls it a symbol, and it's unlikely to be typed by accident.

## 2027-01-09, a second look (938e233)

**No bug found.** This review tried what the one above didn't, on the built program:

- 3,193 diagrams at sizes from 1 to 500, of which 2,908 were shaded. A separate reader followed each
  rope through the box, and worked out the fraction of each shaded one from its crossings and caption.
- 1,000 sessions with counts near 2^31, 2^32, 2^63, 2^64 and 2^128, many with a goal that shares a long
  stretch of moves with the ropes. The last status, the hint, the plan and every row matched a separate
  model, with and without `--home`. The session's `show` matched the command's, with the same options.
- Text that resembles a tangle or a request, such as `1 1/2`, `T1,000`, `T^3`, `twist 2`, `back 2` and
  `retry`. All of it was refused, and none was misread.
- Ctrl-C, Ctrl-D in mid-line, Ctrl-S, stopping and resuming, a hang-up, a socket, non-blocking pipes,
  slow readers, a closed or full standard error, and output appended to the input file.
- Names in Devanagari, Tamil, Bengali, Thai, Korean, Japanese, Persian and Hebrew, and with emoji. The
  columns' widths agree with the C library's, except for emoji made of several characters, on which
  terminals differ too.

### For the owner to decide

1. **Right-to-left names can upset more than README.md says.** It warns that neighbors may swap
   columns. I put `show 3/2`, with four Hebrew names, through FriBidi, which reorders text as such a
   terminal would. The diagram's top and bottom rows came out mirrored, so the names changed sides and
   the ropes no longer joined up. The table's rows were reversed, with the fraction under "Top left"
   and `-2/3` reading `2/3-`. In `lead`'s status, the count of moves jumped in front of the names. The
   bytes are right, and I didn't try a real terminal of that kind.
2. **An invisible direction mark in a name is printed as `�`.** Such marks (U+200E, U+200F) can come
   along with pasted text. `Ben` followed by one is shown as `Ben�`, and is accepted beside `Ben`.
   That fits NOTES.md if they count as control characters, but other invisible ones are left as typed.
3. **A line pasted into `lead` at a terminal is cut short without warning.** A line of 5,000 `T`s gave
   `Now 4095`. Linux's terminal drops the rest before the program sees it, and a pipe or a file has no
   such limit. It would take something like pasting a very long plan back in.
4. **A very long session slows down.** 100,000 lines, each a random `T` or `R`, took 110 seconds and
   208 MB, where as many moves on one line take 0.03 seconds. That's still about a millisecond a line,
   so only a script would notice.
5. **The advice to see more is given even when it can't be followed.** `show 501 --size 500` says "Use
   --size to see more of it", and `show 1000000 --steps 1000000` says "use --steps to see more", though
   both options are at their limits.
