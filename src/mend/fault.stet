// A part of an answer that has come back spoiled.

import /src/scene { Remedy }
import ./merge { Wish }

// `remedies` are what another try should do about it, and `wishes` say whether that has helped.
internal data Fault { boxes: List<Size>, remedies: List<Remedy>, wishes: List<Wish> }
