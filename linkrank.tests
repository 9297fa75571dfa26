// Whole rankings. The other tests are in files named for their subjects, which AGENTS.md lists.
import ./samples { alike_sites, links_of, star }

// The example in Wikipedia's article on PageRank, whose nodes A to K are 0 to 10 here.
test "the scores match a published example" {
  to_b = [2, 3, 4, 5, 6, 7, 8].map(node => (node, 1))
  to_e = [5, 6, 7, 8, 9, 10].map(node => (node, 4))
  ranking = rank(Graph.new(11, links_of(to_b + to_e + [(1, 2), (3, 0), (4, 3), (4, 5)])))
  thousandths = ranking.scores.map(score => (score + total_score / 2000) / (total_score / 1000))
  expect thousandths == [33, 384, 343, 39, 81, 39, 16, 16, 16, 16, 16]
  expect best_first(ranking.scores) == [1, 2, 4, 3, 5, 0, 6, 7, 8, 9, 10]
}

// Solving h = 0.15 / n + 0.85 * (1 - h) gives the hub's exact score.
test "a hub's score is as close to the exact one as the tolerance implies" {
  ranking = rank(Graph.new(100, star(100, 7), 9))
  exact = Int(i128(total_score) * 8515 / 18_500)
  expect (ranking.scores[7] - exact).abs() <= Limits {}.tolerance * 85 / 15
}

test "nodes that are alike can differ by many units" {
  scores = rank(alike_sites(30, 17)).scores
  expect scores[0] - scores[29 * 17] > 17
}
