import /checks { model_favoring, model_of }
import /model { Model, total_change }
import /samples { all_weighing }

const saved_rounds: [u8] = embed "../../test/expected/rounds.txt"
const saved_weighted_rounds: [u8] = embed "../../test/expected/weighted_rounds.txt"
const node_count = 196_608

// What the benchmark should print for three rounds.
fn rounds_of(model: Model) -> Text {
  var scores = model.first_scores(), lines = ""
  for round in 1..=3 {
    before = replace(edit scores, model.next_scores(scores))
    change = total_change(before, scores)
    hash = checksum(scores, score => u64(score))
    lines.add("round {round}: total {scores.sum()}, change {change}, {hash}\n")
  }

  lines
}

// test/model.sh expects these lines of the built program, so this ties real threads to the model.
test "the rounds that are saved for the built program are the model's" {
  set_time_limit(120s)
  var lines = ""
  for shape in Shape.all {
    links = all_weighing(1, shapes.make_links(shape, node_count, 1_500_000))
    lines.add(rounds_of(model_of(node_count, links)))
  }

  expect lines == saved_rounds.utf8_lossy()
}

test "the weighted rounds that are saved for the built program are the model's" {
  set_time_limit(120s)
  favorites = shapes.make_favorites(node_count)
  var lines = ""
  for shape in Shape.all {
    links = shapes.make_weighted_links(shape, node_count, 1_500_000, :both)
    lines.add(rounds_of(model_favoring(node_count, links, favorites)))
  }

  expect lines == saved_weighted_rounds.utf8_lossy()
}
