// A part of an answer that has come back spoiled.

import ../scene { Remedy }
import ./merge { Attempt, Wish }

// `remedies` are what another try should do about it, and `wishes` say which answer is better.
internal data Fault { boxes: List<Size>, remedies: List<Remedy>, wishes: List<Wish> }

// Whether merging in another try has done some good here. A merge only changes a part of an answer
// for a better one, so it's enough that any of the boxes has moved. The fault may not be wholly
// gone, and is then found again if it has another remedy.
internal fn Fault.was_helped(self, before: Attempt, after: Attempt) -> Bool {
  @boxes.any(box => after.placed.positions[box] != before.placed.positions[box])
}
