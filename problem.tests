import ./linkrank { BadSavedScores, Limits, NotConverged }

test "a refusal says what was wrong" {
  expect Problem.no_nodes.text() == "a graph needs at least one node"
  expect Problem.too_many_nodes(1 << 32).text()
    == "4294967296 nodes are too many to number in 32 bits"
  expect Problem.bad_link(4).text() == "link 4 names a node that isn't in the graph"
  expect Problem.no_favorites.text().contains("at least one favorite")
  expect Problem.bad_favorite(9).text() == "favorite 9 isn't in the graph"
  expect BadSavedScores.too_long.text() == "there are more saved scores than the graph has nodes"
  expect BadSavedScores.over_total.text()
    == "the saved scores add up to more than 1000000000000000000"
  expect NotConverged { limits: Limits { tolerance: 5, max_rounds: 2 }, change: 6 }.text()
    == "the scores didn't converge in max_rounds (2): the last change was 6, and the tolerance is 5"
}
