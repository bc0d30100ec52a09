# Reviews

## 2027-01-09, at 58968d4
No bug found.

### Tried
- About 5,400 random puzzles against a brute force that shares no code with the program: trays of up
  to 11x11 and long strips, with walls, engravings, invented shapes, limited stocks, each `--turning`,
  and with or without `--pieces`. `count`'s lines, `find`'s ties and the exit codes all agreed, also
  with the tray padded past 32 squares, which takes the other search.
- About 1,700 puzzles with the tray and the shapes enlarged 2 to 33 times, which should change no
  answer, and didn't. Another 43 ran out of time and weren't compared.
- `find --plain` fed back to `check`, for round trays, trays with pegs, large shapes, and all the
  shapes of 6, 7 and 8 squares. The same searches on one to four cores printed the same.
- Odd drawings (CRLF, a byte-order mark, tabs, other alphabets, bad UTF-8, none at all), odd shapes,
  the edges of each number, and a full disk.
- A layout of a million pieces, trays of 1000x1000 and 100000x1, and 100,000 ties. `count` stayed
  near 5 MB through 1,629,189 solutions.

### Known gaps, for the owner to decide
README.md or NOTES.md names each of these. None gave a false answer.
- **Memory can be well above the estimate.** `find` with `pentominoes` on 1000x1000, with a square of
  wall in the middle of each 10x10, took 1.5 GB where the README's rule gives 0.8 GB. So a larger such
  tray can be accepted and then use up the machine's memory. I didn't run one that large.
- **A large stock overruns `-t`.** With one of each of the 369 shapes of 8 squares, `find 40x40 -t 3s`
  took 10 seconds and 550 MB.
- **An engraving that leaves no jam can go unnoticed.** With a row of `*` across the middle, `T4` is
  told at once that it can't jam 12x12. For 40x40 it runs out of time and says "One would take at least
  27 pieces", which invites a longer wait for a jam that isn't there.
- **The ticket's first case ends with another line than the ticket shows.** This is the open question
  in NOTES.md. The program follows the earlier ticket's rule for shapes that differ in size.
