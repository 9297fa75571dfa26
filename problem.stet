// Why a graph or a list of favorites was refused.
pub type Problem =
  | no_nodes
  | too_many_nodes(Int)
  | bad_link(Int)  // This is the link's position in the list.

pub Problem is Shown {
  fn text(self) -> Text {
    match self {
      :no_nodes => "a graph needs at least one node"
      :too_many_nodes(count) => "{count} nodes are too many to number in 32 bits"
      :bad_link(at) => "link {at} names a node that isn't in the graph"
    }
  }
}
