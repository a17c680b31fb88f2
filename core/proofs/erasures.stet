// What the verified coefficients mean for a set of erased sectors.

part of erasures

spec fn Erasures.link(self, extra: Position) -> Link {
  require @extras.has(extra)
  claim result.is_in(@layout), result.difference(@layout) == @reduced(extra)

  Link { row: extra.row, anchor: (@anchors[extra.row] else never).drive, extra: extra.drive }
}

pub proof fn Erasures.extra_counts(self, extra: Position) {
  require @extras.has(extra)
  claim @reduced(extra).first != 0

  unfold is_solvable(@layout)
  prove @link(extra).difference(@layout).first != 0
}
