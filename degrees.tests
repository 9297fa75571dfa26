import ./samples { Sample, with_any_weights }

test "the degrees count every link, in one table or several" (sample: Sample) {
  repeats = if sample.pairs.size == 3 { 20_001 } else { 1 }
  links = sample.links()
  degrees = Degrees.new(sample.node_count, links.repeat(repeats))
  for node in 0..sample.node_count {
    expect degrees.outgoing(node) == repeats * links.count(link => link.from == node)
  }

  expect degrees.starts().map(start => Int(start))
    == List.filled_by(sample.node_count + 1, node => repeats * links.count(link => link.to < node))
}

test "every link is weighed, in one table or several" (sample: Sample, seed: u64) {
  repeats = if sample.pairs.size == 3 { 20_001 } else { 1 }
  links = with_any_weights(sample.links(), seed)
  for node, total in weigh_outgoing(sample.node_count, links.repeat(repeats)) {
    expect total == repeats * links.filter(link => link.from == node).sum(link => Int(link.weight))
  }
}
