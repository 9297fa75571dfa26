fn pairs(starts: [Size], pieces: Size) -> List<(Int, Int)> {
  cuts(starts, pieces).map(cut => (Int(cut.nodes), Int(cut.links)))
}

test "a node that has every link is split among the pieces" {
  expect pairs([0, 0, 97, 97], 4) == [(0, 0), (1, 24), (1, 49), (1, 74), (3, 97)]
}

test "nodes with no links are divided evenly too" {
  expect pairs([0, 0, 0, 0, 0, 0], 2) == [(0, 0), (3, 0), (5, 0)]
}

test "pieces are empty if there are more of them than items" {
  expect pairs([0, 1], 3) == [(0, 0), (0, 1), (1, 1), (1, 1)]
}

type PieceCount = Int where 1 <= it <= 40

test "the cuts are where a walk along the path finds them" (degrees: List<u8>, pieces: PieceCount) {
  var starts: List<Size> = [0], path = [Cut { nodes: 0, links: 0 }].list(), links = 0
  for node, degree in degrees {
    for _ in 0..degree {
      links += 1
      path.push(Cut { nodes: node, links })
    }

    path.push(Cut { nodes: node + 1, links })
    starts.push(links)
  }

  // Deal the items out like cards, to see how many each piece gets.
  var sizes = List.filled(pieces, 0)
  for item in 0..path.size - 1 { sizes[item % pieces] += 1 }

  expect cuts(starts, pieces) == List.filled_by(pieces + 1, k => path[sizes[..k].sum()])
}
