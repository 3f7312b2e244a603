# Reviews

## 2027-01-07, at a809796

I read the code, and ran over 700,000 drawn scenes through a caller and a separate model of the
rules. They had nested, growing, pinned and aligned frames, tiny boxes with many ties, numbers near
the limits, and boards laid over each other in shuffled order. None panicked or hung, or broke rules
1 to 5, 10 or 12 of NOTES.md. Rule 11 held in the scenes with no pins or alignments, where I checked
it. About 51,000 with no tidy group got the answer of 0893d31, as rule 13 asks. I also compared small
scenes with a search for a layout, and timed boards of up to 4,000 boxes.

Below, a box is (x, y, width, height), and boxes are numbered from 0 in the order given. The gap is
10 unless I say otherwise, each frame has a padding of 10 on every side, and weights are 1. A frame
can't grow unless I say so. The code before carrying gives the same answers for the three bugs.

### Bugs

**1. A pinned box over a pinned frame makes the frame's notes pile up on one another.**

- Input: a pinned frame (0, 0, 240, 210) may grow both ways, and holds (10, 10, 200, 40),
  (10, 60, 200, 40), (10, 110, 200, 40) and (10, 160, 200, 40). A stranger (0, 100, 180, 70) is
  pinned. No two notes clash, and there are four clashes: the stranger's with boxes 0, 2, 3 and 4.
- Right answer: one that's no worse than the input. NOTES.md lets a group that can't be parted be
  rearranged "to leave fewer pairs in a clash", and rule 7 says that boxes aren't moved for nothing.
  Here the frame may also grow away from the stranger: at a height of 330, with boxes 2, 3 and 4 at
  y = 180, 230 and 280, only (0, 5) is left.
- What it did: boxes 2, 3 and 4 all go to (10, 50), so one hides the other two. Box 1, which had no
  clash, goes to (10, 100), under the stranger. The frame doesn't grow, and five clashes are listed:
  (0, 5), (1, 5), (2, 3), (2, 4) and (3, 4).
- Of 13,333 pinned frames with a grid of notes and one pinned box dropped on or near them, 444 came
  back with more clashes than they began with. That's so for fixed and growing frames alike.

**2. When one note outgrows a full frame, the group is scrambled and gets more clashes.**

- Input: a pinned frame (0, 0, 100, 260) holds (10, 10, 80, 40), (10, 60, 80, 110),
  (10, 110, 80, 40), (10, 160, 80, 40) and (10, 210, 80, 40). It's a list whose second note has grown,
  and its clashes are (2, 3) and (2, 4).
- Right answer: at most those two clashes, for the same two reasons. Leaving it alone would do.
- What it did: the last two notes both go to (10, 40), near the top, and one hides the other. Box 2
  goes to (10, 90) and box 3 to (10, 210). Three clashes are listed: (1, 4), (1, 5) and (4, 5).
- It needs no pin: a loose frame does the same. It's worse in a larger group. A pinned frame
  (0, 0, 1110, 710) holds a grid of notes (10 + 110i, 10 + 70j, 100, 60), for i and then j from 0 to
  9, and the one at i = j = 1 is 70 high. That's one clash. The answer moves 92 notes and has five.
- Even where the count stays at one, the picture is lost for nothing. If the list's second note is 50
  high, it only lacks the gap. In the answer, the last note has jumped to second place, and lacks the
  gap there.

**3. A pinned frame's tidy notes are put in another order, though nothing is left in their way.**

- Input, with a gap of 8: a frame (140, 190, 160, 310) may grow in height, and holds
  (190, 210, 40, 50), (170, 290, 40, 50) and a pinned (240, 380, 51, 70). A pinned frame
  (10, 100, 300, 230) holds (30, 120, 160, 56), (30, 185, 200, 40) and (60, 240, 210, 40).
- Right answer: the first frame gives way, and boxes 5, 6 and 7 stay where they are. Rule 7 says so,
  and README.md only has such notes step aside from a stranger that can't give way.
- What it did: the first frame goes to (141, 338), clear of the second, and nothing is unresolved.
  But box 5 goes from the top of its frame to the bottom, at y = 230, and boxes 6 and 7 go up to
  y = 134 and 182. All three could be at home with no clash. It's rare: 3 of 200,000 drawn scenes.

### For the owner to decide

README.md or NOTES.md allows each of these, or leaves it open. I tried them, and they could hurt.
- **One note that doesn't fit refuses the whole board.** A note 81 wide in a fixed frame 100 wide
  fails the call with `:cannot_fit`, so a clash 5,000 away isn't resolved either.
- **A pinned note keeps its frame in a clash that's easy to leave.** In the ticket's first case with A
  pinned, nothing moves and (0, 1) is listed, though the frame could go down by 30 with A still
  inside its padding. It's the first open question in NOTES.md.
- **A card that's out of line by 1 can cost a list its order.** A pinned frame (0, 0, 130, 220) may
  grow in height, and holds (10, 10, 100, 260), (11, 80, 100, 60) and (10, 150, 100, 60). The second
  card ends up first. At x = 10 it stays second.
- **A frame doesn't grow to part two boxes outside it that alignments tie to it.** The boxes are
  (130, 0, 70, 100), (170, 230, 180, 190), and a frame (80, 180, 150, 230) that may grow both ways and
  holds (170, 240, 50, 120). Boxes 0 and 1 share a bottom, 2 and 0 a right, and 1 and 3 a left. (0, 1)
  is listed, though a wider frame would leave no clash.
- **Notes that are aligned from frame to frame can take minutes, and a call has no time limit.** I
  dropped overlapping tidy frames of nine notes on a board, and aligned one note in each pair of them.
  100 frames took 7 s, 200 took 23 s (5 s before carrying), and 300 took 82 s. With no alignments, 100
  took 2 ms. A stack of 1,000 frames of three notes, aligned down the stack and pushed by the first,
  hadn't finished after 100 s.
