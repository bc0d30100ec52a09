# Reviews

## 2027-01-09, at 58968d4
No bug found.

### Tried
- About 5,400 random puzzles against a brute force that shares no code with the program: trays of up
  to 11x11 and long strips, with walls, engravings, invented shapes, limited stocks, each `--turning`,
  and with or without `--pieces`. `count`'s lines, `find`'s ties and the exit codes all agreed, also
  with the tray padded past 32 squares, which takes the other search.
- About 1,700 puzzles with the tray and the shapes enlarged 2 to 33 times, which should change no
  answer, and didn't. Another 43 ran out of time and weren't compared.
- `find --plain` fed back to `check`, for round trays, trays with pegs, large shapes, and all the
  shapes of 6, 7 and 8 squares. The same searches on one to four cores printed the same.
- Odd drawings (CRLF, a byte-order mark, tabs, other alphabets, bad UTF-8, none at all), odd shapes,
  the edges of each number, and a full disk.
- A layout of a million pieces, trays of 1000x1000 and 100000x1, and 100,000 ties. `count` stayed
  near 5 MB through 1,629,189 solutions.

### Known gaps, for the owner to decide
README.md or NOTES.md names each of these. None gave a false answer.
- **Memory can be well above the estimate.** `find` with `pentominoes` on 1000x1000, with a square of
  wall in the middle of each 10x10, took 1.5 GB where the README's rule gives 0.8 GB. So a larger such
  tray can be accepted and then use up the machine's memory. I didn't run one that large.
- **A large stock overruns `-t`.** With one of each of the 369 shapes of 8 squares, `find 40x40 -t 3s`
  took 10 seconds and 550 MB.
- **An engraving that leaves no jam can go unnoticed.** With a row of `*` across the middle, `T4` is
  told at once that it can't jam 12x12. For 40x40 it runs out of time and says "One would take at least
  27 pieces", which invites a longer wait for a jam that isn't there.
- **The ticket's first case ends with another line than the ticket shows.** This is the open question
  in NOTES.md. The program follows the earlier ticket's rule for shapes that differ in size.

## 2027-01-09, at 7cb4e1a
Two bugs, both of minutes where seconds would do. No false answer or panic was found. Times are on
four cores.

### Bugs
1. **With a limited stock in a large tray, the search runs far past its time limit.**
   - Input: `rattle find 1000x1000 pentominoes:1 T4`.
   - Right: it stops after about ten seconds, the default `-t`, as `find 1000x1000 pentominoes` does
     (10.1 s). NOTES.md allows an overrun for setting up and drawing. But nothing is drawn here, and
     the same command with `-t 1s` is set up and over in 1.5 s.
   - It did: ran for 253 s, and then said "Time ran out before a jam was found."
   - Also: `find 500x500 pentominoes:1 T4 -t 3s` took 22 s. On 300x300 with a `#` at row 6, column 6
     of each 10x10, `find - pentominoes:1 -t 1s` took 39 s and found nothing, and `count` took 42 s.
     With `pentominoes:2`, `find` drew a jam there and stopped after 1.0 s.
2. **Blank space around a drawing makes a small tray thousands of times slower, and can worsen the
   answer.**
   - Input: a 10x10 tray whose first line has 23 trailing spaces:

         (printf '%-33s\n' ..........; yes .......... | head -9) | rattle find - I2 -t 5m

   - Right: 44 pieces and "No jam is emptier." in well under a second. It's the same tray as `10x10`,
     and with 22 trailing spaces it takes 0.1 s. README.md says that a tray of up to 32 by 32 squares
     gets the faster search.
   - It did: ran for all five minutes, and ended with "Time ran out, so there may be an emptier jam.
     It would take at least 37 pieces." Nothing points to the spaces, which can't be seen.
   - Also: it runs out of the default ten seconds if the drawing is indented by 23 spaces, or has 23
     blank lines after it. For `U5`, 14x14 is settled at 20 pieces in 1.1 s, but with its first line
     padded to 33 it draws 22 pieces and runs out of time.

### Tried
- About 4,400 random puzzles in trays of up to 16x16 and 32x7, with no brute force to limit their
  size. 336 of them take ten pieces or more. Each was run again with the tray and shapes turned, moved
  behind a margin, and padded into the other search. The ties and counts agreed in about 25,000
  comparisons, with and without `--pieces`. Another 236 puzzles ran out of time and weren't compared.
- About 4,400 of `count`'s sets pasted into `find --pieces all`, which drew just that many trays.
- About 1,150 `find` runs cut short, and `count` runs too, against the finished answers. No "at least"
  overstated.
- Whether `-t` is kept, over about 130 mixes of tray and stock, with pegs, dense jams, a `--pieces`
  that fills the tray, and shapes of up to 250x250.
- Links, a folder, a file named like a size, repeated options, odd times, closed standard input,
  output and error, and `find` piped into `check`.

### Known gaps, for the owner to decide
- **A `count` that runs out of time doesn't say that fewer pieces might do.** `count 15x15 U5` printed
  "At least 1 solution: U5:25" and "Time ran out, so there may be more sets and solutions." But 22
  pieces jam that tray, so the set isn't in the finished list at all. NOTES.md allows this, while
  README.md says that the sets have the fewest pieces that will do.
- **The last line doesn't say when it's only ties that are missing.** `find 10x10 I2 --pieces 50
  -n 1000000 -t 3s` ends with "there may be an emptier jam of 50 pieces", though all such jams cover
  the same 100 squares.
