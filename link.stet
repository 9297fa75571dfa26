// The two kinds of link. The code that prepares a graph is built once for each, so a graph without
// weights spends no time or memory on them.
import ./fixed_point { Weight }

// Nodes are numbered from 0.
pub type Node = u32
pub data Link { from: Node, to: Node }
pub data WeightedLink { from: Node, to: Node, weight: Weight }

internal trait AnyLink: Plain + Equal {
  type Kept: KeptWeight
  source(self) -> Node uses nothing
  target(self) -> Node uses nothing
  kept(self) -> Self.Kept uses nothing
}

// What's kept of a link's weight while the links are sorted.
internal trait KeptWeight: Plain {
  const is_given: Bool
  const blank: Self
  value(self) -> Weight uses nothing
}

// This takes no room, and counts as a weight of 1.
internal data NoWeight {}

pub Link is AnyLink {
  Kept = NoWeight
  fn source(self) -> Node { @from }
  fn target(self) -> Node { @to }
  fn kept(self) -> NoWeight { NoWeight {} }
}

pub WeightedLink is AnyLink {
  Kept = Weight
  fn source(self) -> Node { @from }
  fn target(self) -> Node { @to }
  fn kept(self) -> Weight { @weight }
}

pub NoWeight is KeptWeight {
  is_given = false
  blank = NoWeight {}
  fn value(self) -> Weight { 1 }
}

pub Weight is KeptWeight {
  is_given = true
  blank = 0
  fn value(self) -> Weight { self }
}

// The rules and the proofs see every link as a weighted one.
internal spec fn with_weight<L: AnyLink>(link: L) -> WeightedLink {
  WeightedLink { from: link.source(), to: link.target(), weight: link.kept().value() }
}

internal spec fn with_weights<L: AnyLink>(links: [L]) -> [WeightedLink] {
  links.map(link => with_weight(link))
}
