// Small pieces that several views share.
import ../algebra/operation { Element }

// These are ordered so that even a small table's colors are far apart.
const hues = [255, 20, 150, 310, 62, 200, 350, 100, 283, 175, 42, 228]

pub fn hue_of(element: Element) -> Int { hues[element] }
