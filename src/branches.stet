// Groups a figure's tips into branches, going only by how far apart they are. So it makes no
// difference where the author put the center, or whether a flap is drawn as one stick or two.
//
// Think of the figure as hanging from the middle of its longest path, which is a spot that no
// swap of tips can move. The paths from there to two tips run together and then part, and the
// further down they part, the greater the pair's *depth*.
import ../share/figure { Figure, has_no_shortcut }

// It's one tip, which has no parts, or else the tips that hang below a fork.
pub data Branch { tips: List<Int>, depth: Int, parts: List<Branch> }

pub type Tree { pub readonly figure: Figure, pub readonly whole: Branch }
  claim is_whole(@whole, @figure)

pub fn Tree.of(figure: Figure) -> Tree {
  claim identical(result.figure, figure)

  depths = depths_of(figure)
  Tree {
    figure,
    whole: branch_of(List.filled_by(depths.size, tip => tip), depths, proof_only(figure)),
  }
}

fn depths_of(figure: Figure) -> List<List<Int>> {
  claim are_depths(result, figure)

  tips = figure.tips()
  distances = tips.map(a => tips.map(b => figure.distance(a, b)))
  prove every a in 0..tips.size {
    every b in 0..tips.size { distances[a][b] == apart(figure, a, b) }
  }

  reaches = distances.map(row => row.max() else panic("a figure has tips"))
  prove every a in 0..tips.size { reaches[a] == reach(figure, a) }
  List.filled_by(tips.size, a => {
    List.filled_by(tips.size, b => reaches[a] + reaches[b] - distances[a][b])
  })
}

fn branch_of(tips: [Int], depths: [List<Int>], figure: ProofOnly<Figure>) -> Branch {
  proved require are_depths(depths, figure) and tips.size > 0
  proved require every tip in tips { 0 <= tip < tip_count(figure) }
  claim result.tips == tips and is_branch(result, figure)

  first = tips[0]
  furthest = tips.filter(tip => tip != first).min_by(tip => depths[first][tip])
    else return Branch { tips, depth: depths[first][first], parts: [] }
  fork = depths[first][furthest]
  proof depths_nest(figure)
  prove every a in tips {
    every b in tips { a == b or depth(figure, a, b) >= fork }
  }

  var parts = List<Branch>()
  for done, tip in tips {
    invariant every part in parts { is_branch(part, figure) }
    invariant every part in parts { is_part(part.tips, tips, fork, figure) }
    invariant every i in 0..done {
      any part in parts { part.tips.has(tips[i]) }
    }

    invariant are_separate(parts)

    if parts.any(part => part.tips.has(tip)) { continue }
    together = tips.filter(other => other == tip or depths[tip][other] > fork)
    prove together.has(tip)
    prove is_part(together, tips, fork, figure)
    prove every part in parts {
      every it in part.tips { not together.has(it) }
    }

    // allow(may-not-terminate): `furthest` parts from `first` here, so each part has fewer tips.
    parts.push(branch_of(together, depths, figure))
  }

  Branch { tips, depth: fork, parts }
}

// Two tips that stay with a third down to some depth stay with each other that far.
proof fn depths_nest(figure: Figure) {
  claim every a in 0..tip_count(figure) {
    every b in 0..tip_count(figure) {
      every c in 0..tip_count(figure) {
        depth(figure, a, c) >= min(depth(figure, a, b), depth(figure, b, c))
      }
    }
  } by {
    tips = figure.tips()
    far = furthest_from(figure, b)
    has_no_shortcut(figure, tips[a], tips[c], tips[b], tips[far])
    prove apart(figure, a, far) <= reach(figure, a) and apart(figure, c, far) <= reach(figure, c)
  }
}

// ## What the claims mean

pub spec fn tip_count(figure: Figure) -> Int { figure.tips().size }

// How far it is along the figure between two tips, which go by their places in an arrangement.
pub spec fn apart(figure: Figure, a: Int, b: Int) -> Int {
  figure.length_between(figure.tips().get(a) else 0, figure.tips().get(b) else 0)
}

pub spec fn furthest_from(figure: Figure, tip: Int) -> Int {
  furthest_below(tip_count(figure), figure, tip)
}

spec fn furthest_below(count: Int, figure: Figure, tip: Int) -> Int {
  claim 0 <= result < max(count, 1)
  claim every other in 0..count { apart(figure, tip, other) <= apart(figure, tip, result) }
  decreases count

  if count <= 1 { return 0 }
  best = furthest_below(count - 1, figure, tip)
  if apart(figure, tip, count - 1) > apart(figure, tip, best) { count - 1 } else { best }
}

// It comes to half the span, plus how far the tip is from the middle.
pub spec fn reach(figure: Figure, tip: Int) -> Int {
  apart(figure, tip, furthest_from(figure, tip))
}

// It comes to the span, plus twice the length that their paths from the middle share.
pub spec fn depth(figure: Figure, a: Int, b: Int) -> Int {
  opaque

  reach(figure, a) + reach(figure, b) - apart(figure, a, b)
}

pub proof fn depth_is_mutual(figure: Figure, a: Int, b: Int) {
  about depth(figure, a, b)
  claim depth(figure, a, b) == depth(figure, b, a)
}

spec fn are_depths(depths: [List<Int>], figure: Figure) -> Bool {
  depths.size == tip_count(figure) and every a, row in depths {
    row.size == depths.size and every b, it in row { it == depth(figure, a, b) }
  }
}

spec fn is_whole(branch: Branch, figure: Figure) -> Bool {
  is_branch(branch, figure)
    and every tip: Int { branch.tips.has(tip) == (0 <= tip < tip_count(figure)) }
}

pub spec fn is_branch(branch: Branch, figure: Figure) -> Bool {
  is_tip_or_fork(branch, figure) and every part in branch.parts { is_branch(part, figure) }
}

pub spec fn is_tip_or_fork(branch: Branch, figure: Figure) -> Bool {
  Branch { tips, depth: fork, parts } = branch
  if tips.is_empty() or any tip in tips { not (0 <= tip < tip_count(figure)) } { return false }
  if parts.is_empty() {
    return every tip in tips { tip == tips[0] and depth(figure, tip, tip) == fork }
  }

  (every a in tips {
    every b in tips { a == b or depth(figure, a, b) >= fork }
  })
    and (any tip in tips { tip != tips[0] and depth(figure, tips[0], tip) == fork })
    and (every tip in tips {
      any part in parts { part.tips.has(tip) }
    })
    and (every part in parts { is_part(part.tips, tips, fork, figure) })
    and are_separate(parts)
}

// They're some of the tips, and have just those that stay together below the fork.
pub spec fn is_part(together: [Int], tips: [Int], fork: Int, figure: Figure) -> Bool {
  together.size > 0 and every a in together {
    tips.has(a) and every b in tips { together.has(b) == (a == b or depth(figure, a, b) > fork) }
  }
}

pub spec fn are_separate(parts: [Branch]) -> Bool {
  every x in 0..parts.size {
    every y in 0..parts.size {
      x == y or every tip in parts[x].tips { not parts[y].tips.has(tip) }
    }
  }
}
