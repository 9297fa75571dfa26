import /model { Model, total_change }
import /samples { all_weighing }

const saved_rounds: [u8] = embed "../../test/expected/rounds.txt"

// test/model.sh expects these lines of the built program, so this ties real threads to the model.
test "the rounds that are saved for the built program are the model's" {
  set_time_limit(120s)
  node_count = 196_608
  var lines = ""
  for shape in Shape.all {
    links = shapes.make_links(shape, node_count, 1_500_000)
    model = Model {
      links: all_weighing(1, links),
      favorite_weights: List.filled(node_count, 1),
      restart_chance: 150_000,
    }

    var scores = model.first_scores()
    for round in 1..=3 {
      before = replace(edit scores, model.next_scores(scores))
      change = total_change(before, scores)
      hash = checksum(scores, score => u64(score))
      lines.add("round {round}: total {scores.sum()}, change {change}, {hash}\n")
    }
  }

  expect lines == saved_rounds.utf8_lossy()
}
