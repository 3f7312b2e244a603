# Reviews

Each review describes the code at its own commit. Bugs 1 to 4 and the tall cell that swaps two rows
have since been fixed, and README.md gives the limits that remain.

## 2027-01-07, at a809796

I read the code, and ran over 700,000 drawn scenes through a caller and a separate model of the
rules. They had nested, growing, pinned and aligned frames, tiny boxes with many ties, numbers near
the limits, and boards laid over each other in shuffled order. None panicked or hung, or broke rules
1 to 5, 10 or 12 of NOTES.md. Rule 11 held in the scenes with no pins or alignments, where I checked
it. About 51,000 with no tidy group got the answer of 0893d31, as rule 13 asks. I also compared small
scenes with a search for a layout, and timed boards of up to 4,000 boxes.

Below, a box is (x, y, width, height), and boxes are numbered from 0 in the order given. The gap is
10 unless I say otherwise, each frame has a padding of 10 on every side, and weights are 1. A frame
can't grow unless I say so. The code before carrying gives the same answers for the three bugs.

### Bugs

**1. A pinned box over a pinned frame makes the frame's notes pile up on one another.**

- Input: a pinned frame (0, 0, 240, 210) may grow both ways, and holds (10, 10, 200, 40),
  (10, 60, 200, 40), (10, 110, 200, 40) and (10, 160, 200, 40). A stranger (0, 100, 180, 70) is
  pinned. No two notes clash, and there are four clashes: the stranger's with boxes 0, 2, 3 and 4.
- Right answer: one that's no worse than the input. NOTES.md lets a group that can't be parted be
  rearranged "to leave fewer pairs in a clash", and rule 7 says that boxes aren't moved for nothing.
  Here the frame may also grow away from the stranger: at a height of 330, with boxes 2, 3 and 4 at
  y = 180, 230 and 280, only (0, 5) is left.
- What it did: boxes 2, 3 and 4 all go to (10, 50), so one hides the other two. Box 1, which had no
  clash, goes to (10, 100), under the stranger. The frame doesn't grow, and five clashes are listed:
  (0, 5), (1, 5), (2, 3), (2, 4) and (3, 4).
- Of 13,333 pinned frames with a grid of notes and one pinned box dropped on or near them, 444 came
  back with more clashes than they began with. That's so for fixed and growing frames alike.

**2. When one note outgrows a full frame, the group is scrambled and gets more clashes.**

- Input: a pinned frame (0, 0, 100, 260) holds (10, 10, 80, 40), (10, 60, 80, 110),
  (10, 110, 80, 40), (10, 160, 80, 40) and (10, 210, 80, 40). It's a list whose second note has grown,
  and its clashes are (2, 3) and (2, 4).
- Right answer: at most those two clashes, for the same two reasons. Leaving it alone would do.
- What it did: the last two notes both go to (10, 40), near the top, and one hides the other. Box 2
  goes to (10, 90) and box 3 to (10, 210). Three clashes are listed: (1, 4), (1, 5) and (4, 5).
- It needs no pin: a loose frame does the same. It's worse in a larger group. A pinned frame
  (0, 0, 1110, 710) holds a grid of notes (10 + 110i, 10 + 70j, 100, 60), for i and then j from 0 to
  9, and the one at i = j = 1 is 70 high. That's one clash. The answer moves 92 notes and has five.
- Even where the count stays at one, the picture is lost for nothing. If the list's second note is 50
  high, it only lacks the gap. In the answer, the last note has jumped to second place, and lacks the
  gap there.

**3. A pinned frame's tidy notes are put in another order, though nothing is left in their way.**

- Input, with a gap of 8: a frame (140, 190, 160, 310) may grow in height, and holds
  (190, 210, 40, 50), (170, 290, 40, 50) and a pinned (240, 380, 51, 70). A pinned frame
  (10, 100, 300, 230) holds (30, 120, 160, 56), (30, 185, 200, 40) and (60, 240, 210, 40).
- Right answer: the first frame gives way, and boxes 5, 6 and 7 stay where they are. Rule 7 says so,
  and README.md only has such notes step aside from a stranger that can't give way.
- What it did: the first frame goes to (141, 338), clear of the second, and nothing is unresolved.
  But box 5 goes from the top of its frame to the bottom, at y = 230, and boxes 6 and 7 go up to
  y = 134 and 182. All three could be at home with no clash. It's rare: 3 of 200,000 drawn scenes.

### For the owner to decide

README.md or NOTES.md allows each of these, or leaves it open. I tried them, and they could hurt.
- **One note that doesn't fit refuses the whole board.** A note 81 wide in a fixed frame 100 wide
  fails the call with `:cannot_fit`, so a clash 5,000 away isn't resolved either.
- **A pinned note keeps its frame in a clash that's easy to leave.** In the ticket's first case with A
  pinned, nothing moves and (0, 1) is listed, though the frame could go down by 30 with A still
  inside its padding. It's the first open question in NOTES.md.
- **A card that's out of line by 1 can cost a list its order.** A pinned frame (0, 0, 130, 220) may
  grow in height, and holds (10, 10, 100, 260), (11, 80, 100, 60) and (10, 150, 100, 60). The second
  card ends up first. At x = 10 it stays second.
- **A frame doesn't grow to part two boxes outside it that alignments tie to it.** The boxes are
  (130, 0, 70, 100), (170, 230, 180, 190), and a frame (80, 180, 150, 230) that may grow both ways and
  holds (170, 240, 50, 120). Boxes 0 and 1 share a bottom, 2 and 0 a right, and 1 and 3 a left. (0, 1)
  is listed, though a wider frame would leave no clash.
- **Notes that are aligned from frame to frame can take minutes, and a call has no time limit.** I
  dropped overlapping tidy frames of nine notes on a board, and aligned one note in each pair of them.
  100 frames took 7 s, 200 took 23 s (5 s before carrying), and 300 took 82 s. With no alignments, 100
  took 2 ms. A stack of 1,000 frames of three notes, aligned down the stack and pushed by the first,
  hadn't finished after 100 s.

## 2027-01-07, second review, at 1fbfa31

The code hasn't changed since the review above, so its bugs and gaps are still open. I looked where
it hadn't: at tables, trees and grids with no frame, at lists whose cards are aligned in rows, and at
scenes built from a known answer. I also changed one thing in a scene and compared the answers, by
adding a pin or far-off boxes, forbidding growth, shifting to the limit, scaling the sizes or weights,
and feeding an answer back in. None of over 300,000 drawn scenes panicked or hung. The slowest of
30,000 boards of up to a dozen full frames took 17 s. Both of README.md's examples give what it says,
from a project that added the package. Boxes are written as above.

### Bugs

**4. A list's cards are left overlapping, if they're aligned in rows with those of a tidy list.**

- Input: a frame (0, 0, 220, 400) holds (10, 10, 200, 100) and (10, 80, 200, 60). A frame
  (230, 0, 220, 400) holds (240, 10, 200, 60) and (240, 80, 200, 60). Both may grow in height. Boxes 1
  and 4 share a top, and so do 2 and 5. Nothing is pinned, and the one clash is (1, 2).
- Right answer: no clash. Boxes 2 and 5 can go down to y = 120, with all else left as it is. Rule 11
  asks for the column to be parted, since the alignments leave a way. Rule 12 isn't in the way, since
  no frame has to move, and README.md says that "while a frame stays where it is, a note goes alone to
  meet its own alignment". The program gives just that answer if either frame is pinned.
- What it did: nothing moves, and (1, 2) is listed, though both lists are more than half empty.
- With room beside the cards, it breaks up the column instead, against rule 11. Make the first frame
  500 wide, and put the second and its cards 280 further right. The first frame goes to (-70, 0), box
  1 to (-60, 10) and box 2 to (150, 80), beside it.
- It's common. I drew 3,511 boards of 2 to 6 such lists with 2 to 8 rows, in which some cards had
  grown into a clash, and 1,320 came back with a clash. None did with the lists pinned, or with the
  code from before carrying (0893d31).
- The boxes that clash needn't be in a frame. (0, 10, 100, 100) and (0, 80, 100, 60) share a left, and
  each shares a top with a card of the second list above. Their clash is listed too.

### For the owner to decide

README.md or NOTES.md allows each of these, or leaves it open.
- **A grid whose notes all grow is scrambled, and moves further than if it were kept.** There are no
  frames or pins. Take the notes (110i, 70j, 120, 80), for j and then i from 0 to 7. Spreading the grid
  evenly moves no note more than 70 on an axis. In the answer 23 go further, one by 195, and the sum of
  squares is 1.8 times as large. The note from (220, 140) ends at (185, -26), higher than the one from
  (220, 70), which ends at (55, 40). Asking for a gap of 12 in a 32 by 32 grid that has 10 moves a note
  by 217, where 31 would do. README.md's worst case is four times as far, and next to pins.
- **A tall cell swaps two rows of an aligned table.** The cells are (0, 0, 100, 201), (110, 0, 100, 60),
  (0, 70, 100, 60) and (110, 70, 100, 60). Each row shares a top, and each column a left. The first row
  goes to y = 70 and the second to y = 0, so a heading ends up under its data. At a height of 200 the
  order is kept. That follows from parting by centers, but the rows are declared by their tops.
- **Boxes far away change how a group is laid out, and how much its frame grows.** A frame
  (140, 160, 120, 140) may grow in width, and holds (150, 210, 70, 60), (180, 230, 70, 40) and
  (180, 200, 30, 50). It grows to 130. Add (5000, 5000, 100, 60) and (5000, 5100, 100, 60), which clash
  with nothing, and it grows to 170, with its notes arranged another way.
