// Made-up graphs, which are the same on every run.
import linkrank { Link, Node, Weight, WeightedFavorite, WeightedLink }
import random

const largest_site = 3000

pub type Shape =
  | crawl   // Pages are numbered site by site, and most links stay within their site.
  | web     // A few nodes have most of the links, both in and out, by a power law.
  | giants  // Each end of a link is one of 12 nodes, 7 times in 10.
  | even    // Any link is as likely as any other.
  | hub     // Nine links in ten go to one node.

pub type Weights =
  | two    // A link to a distant page, as on another site, weighs 30, and any other weighs 1.
  | mixed  // The links' weights come from the whole range.
  | both   // So do those of the favorites, and every node is one.

pub fn make_links(shape: Shape, node_count: Int, link_count: Size) -> List<Link> {
  make(shape, node_count, link_count, (from, to) => Link { from, to })
}

pub fn make_weighted_links(
  shape: Shape,
  node_count: Int,
  link_count: Size,
  weights: Weights,
) -> List<WeightedLink> {
  make(shape, node_count, link_count, (from, to) => {
    weight: Weight = match weights {
      :two => if (Int(from) - Int(to)).abs() >= largest_site { 30 } else { 1 }
      :mixed | :both => any_weight((u64(from) << 32) | u64(to))
    }

    WeightedLink { from, to, weight }
  })
}

pub fn make_favorites(node_count: Size) -> List<WeightedFavorite> {
  List.filled_by(node_count, node => WeightedFavorite {
    node: u32(node),
    weight: any_weight(u64(node)),
  })
}

fn any_weight(seed: u64) -> Weight {
  var rng = random.new(seed)
  u32(rng.below(1_000_001))
}

fn make<L: Plain>(
  shape: Shape,
  node_count: Int,
  link_count: Size,
  link: pure fn(Node, Node) -> L,
) -> List<L> {
  match shape {
    :crawl => crawl(node_count, link_count, link)
    :web => {
      unordered(
        link_count,
        link,
        (edit rng) => (popular_node(edit rng, node_count), popular_node(edit rng, node_count)),
      )
    }
    :giants => {
      unordered(
        link_count,
        link,
        (edit rng) => (likely_giant(edit rng, node_count), likely_giant(edit rng, node_count)),
      )
    }
    :even =>
      unordered(link_count, link, (edit rng) => (rng.below(node_count), rng.below(node_count)))
    :hub => {
      unordered(
        link_count,
        link,
        (edit rng) => (
          rng.below(node_count),
          if rng.below(10) > 0 { 0 } else { rng.below(node_count) },
        ),
      )
    }
  }
}

fn unordered<L: Plain>(
  link_count: Size,
  link: pure fn(Node, Node) -> L,
  pick: pure fn(edit random.Rng) -> (Int, Int),
) -> List<L> {
  var links = List.filled(link_count, link(0, 0))
  links.parallel_chunks(1 << 16, (start, edit chunk) => {
    var rng = random.new(u64(start))
    for edit item in chunk {
      (from, to) = pick(edit rng)
      item = link(u32(from), u32(to))
    }
  })

  links
}

// Lists the links page by page, for sites of 5 to 3,000 pages. A fifth of the pages are dead ends,
// and a tenth of the sites link only to themselves. Four links in five stay within their site and
// favor its first pages, and the rest go to popular pages.
fn crawl<L: Plain>(page_count: Int, link_count: Size, link: pure fn(Node, Node) -> L) -> List<L> {
  var rng = random.new(1), links = List<L>(), first = 0
  links.reserve_exact(link_count)
  while first < page_count {
    size =
      min((5.0 * F64(600).pow(rng.float())).to_int_clamped(5, largest_site), page_count - first)
    stay_chance = if rng.below(10) == 0 { 1.0 } else { 7.0 / 9.0 }
    for page in first..first + size {
      if rng.below(5) == 0 { continue }
      links_left = link_count - links.size
      usual_degree = links_left * 5 / (4 * (page_count - page))
      for _ in 0..min(1 + rng.below(2 * usual_degree + 1), links_left) {
        to = if rng.float() < stay_chance {
          first + (rng.float().powi(2) * F64(size)).to_int_clamped(0, size - 1)
        } else {
          popular_node(edit rng, page_count)
        }

        links.push(link(u32(page), u32(to)))
      }
    }

    first += size
  }

  links
}

// Picks a node by a power law, under which 1% of the nodes get 56% of the picks.
fn popular_node(edit rng: random.Rng, node_count: Int) -> Int {
  scatter((rng.float().powi(8) * F64(node_count)).to_int_clamped(0, node_count - 1), node_count)
}

fn likely_giant(edit rng: random.Rng, node_count: Int) -> Int {
  if rng.below(10) < 7 { scatter(rng.below(12), node_count) } else { rng.below(node_count) }
}

// Multiplying by a prime scatters the first nodes, as a crawler's numbering would.
fn scatter(node: Int, node_count: Int) -> Int { node * 1_000_000_007 % node_count }
