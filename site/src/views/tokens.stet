// Small pieces that several views share.
import ../algebra/operation { Element }

// These are ordered so that even a small table's colors are far apart.
const hues = [95, 250, 20, 155, 310, 58, 200, 350, 128, 280, 178, 225]

pub fn hue_of(element: Element) -> Int { hues[element] }
