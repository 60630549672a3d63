// A grip is a set of glues, each on its side, that reaches the threshold with none to spare.
//
// A tile sticks exactly when it has a grip in common with the glues that face it, and four glues
// have at most six grips. So the types that stick can be looked up, without trying any others.

// A number stands for the glue's name, so that a lookup copies no text.
pub data Glue { number: Int, strength: Int }

// A glue or none for each side, in the order of Side.all.
pub type Glues = [Glue?; 4]

pub fn grips_of(glues: Glues, threshold: Int) -> List<Glues> {
  claim every grip: Glues { result.has(grip) == is_grip_of(grip, glues, threshold) }

  var parts = parts_of(glues)
  parts.retain(part => is_grip(part, threshold))
  parts
}

// Returns each choice of some of the glues, from none of them to all.
fn parts_of(glues: Glues) -> List<Glues> {
  claim every part: Glues { result.has(part) == is_part_of(part, glues) }

  var parts: List<Glues> = [[none; 4]]
  for at, glue in glues {
    invariant every part: Glues {
      parts.has(part) == (is_part_of(part, glues) and every later in at..4 { part[later] is none })
    }

    if glue is none { continue }
    spec before = parts
    parts += parts.map(part => with_side(part, at, glue))
    prove every part: Glues {
      parts.has(part)
        == (before.has(part) or (part[at] == glue and before.has(with_side(part, at, none))))
    }
  }

  parts
}

fn with_side(glues: Glues, at: Int, glue: Glue?) -> Glues {
  var changed = glues
  changed[at] = glue
  changed
}

fn is_grip(glues: Glues, threshold: Int) -> Bool {
  // Four strengths may not fit in an Int.
  spare = glues.sum(glue => i128(glue?.strength else 0)) - threshold
  spare >= 0 and glues.all(glue => if glue is some(held) { held.strength > spare } else { true })
}

pub spec fn is_grip_of(grip: Glues, glues: Glues, threshold: Int) -> Bool {
  is_part_of(grip, glues) and is_grip(grip, threshold)
}

spec fn is_part_of(part: Glues, glues: Glues) -> Bool {
  every at in 0..4 { part[at] is none or part[at] == glues[at] }
}

// The total strength of the sides where both have the same glue.
pub spec fn shared_strength(own: Glues, other: Glues) -> Int { total(shared(own, other)) }

spec fn shared(own: Glues, other: Glues) -> Glues {
  [
    if own[0] == other[0] { own[0] } else { none },
    if own[1] == other[1] { own[1] } else { none },
    if own[2] == other[2] { own[2] } else { none },
    if own[3] == other[3] { own[3] } else { none },
  ]
}

spec fn total(glues: Glues) -> Int {
  (glues[0]?.strength else 0)
    + (glues[1]?.strength else 0)
    + (glues[2]?.strength else 0)
    + (glues[3]?.strength else 0)
}

// Leaves out the glue on one side, if the others reach the threshold without it.
spec fn trim(glues: Glues, at: Int, threshold: Int) -> Glues {
  without = with_side(glues, at, none)
  if total(without) >= threshold { without } else { glues }
}

pub proof fn sticks_by_a_grip(own: Glues, other: Glues, threshold: Int) {
  require 1 <= threshold <= Int.max_value()  // So that an importer can prove this too.
  require every at in 0..4 { (own[at]?.strength else 0) >= 0 }
  claim (shared_strength(own, other) >= threshold) == any grip: Glues {
    is_grip_of(grip, own, threshold) and is_grip_of(grip, other, threshold)
  }

  // Trimming each side in turn leaves a grip.
  all = shared(own, other)
  grip = trim(trim(trim(trim(all, 0, threshold), 1, threshold), 2, threshold), 3, threshold)
  if total(all) >= threshold {
    prove is_grip_of(grip, own, threshold) and is_grip_of(grip, other, threshold)
  }
}
