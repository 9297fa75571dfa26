// Ranks a small site's pages, first for any reader, and then for one who keeps going back to the
// blog.
import linkrank { Graph, Link, Options }

table Page  | title: Str {
  home      | "Home"
  guide     | "Guide"
  reference | "Reference"
  blog      | "Blog"
  news      | "Release news"
  license   | "License"
}

const site: List<(Page, Page)> = [
  (:home, :guide),
  (:home, :blog),
  (:home, :license),
  (:guide, :home),
  (:guide, :reference),
  (:reference, :guide),
  (:blog, :news),
  (:news, :blog),
  (:news, :guide),
]

fn node(page: Page) -> linkrank.Node { u32(Int(page)) }

fn print_ranking(heading: Str, ranking: linkrank.Ranking) {
  Console.print("{heading}, after {ranking.rounds} rounds:")
  for best in linkrank.best_first(ranking.scores) {
    percent = 100.0 * F64(ranking.scores[best]) / F64(linkrank.total_score)
    Console.print("{percent.to_fixed(1).pad_start(6)}%  {Page.all[best].title}")
  }
}

fn main() {
  links = site.map(((from, to)) => Link { from: node(from), to: node(to) })
  graph = Graph.new(Page.all.size, links)
  print_ranking("For anyone", linkrank.rank(graph))

  options = Options { restart_chance: 300_000, favorites: :only([node(:blog)]) }
  print_ranking("For the blog's readers", linkrank.rank(graph, options))
}
