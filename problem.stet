// Why a graph or a list of favorites was refused.
pub type Problem =
  | no_nodes
  | too_many_nodes(Int)
  | bad_link(Int)  // This is the link's position in the list.
  | no_favorites
  | bad_favorite(Int)  // This is the node's number.

pub Problem is Shown {
  fn text(self) -> Text {
    match self {
      :no_nodes => "a graph needs at least one node"
      :too_many_nodes(count) => "{count} nodes are too many to number in 32 bits"
      :bad_link(at) => "link {at} names a node that isn't in the graph"
      :no_favorites => "the walk needs at least one favorite to restart at"
      :bad_favorite(node) => "favorite {node} isn't in the graph"
    }
  }
}
