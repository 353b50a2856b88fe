import ./helpers { Sketch, board_of, patch, sketched_board }

test "a confluence sits between its tributaries, with an unlinked patch below" {
  layout = lay_out(board_of([patch(1, to: [3]), patch(2, to: [3]), patch(3), patch(4)]).stream)
  expect layout.spots.map(spot => (spot.column, spot.row))
    == [(2, 0.0), (2, 1.0), (3, 0.5), (0, 2.0)]
  expect (layout.columns, layout.rows) == (4, 3)
}

test "the end of a side channel is drawn downstream of its fork" {
  layout = lay_out(board_of([patch(1, to: [2, 4]), patch(2, to: [3]), patch(3), patch(4)]).stream)
  expect layout.spots.map(spot => spot.column) == [1, 2, 3, 3]
}

test "links run rightward, and patches never overlap" (sketches: List<Sketch>) {
  stream = sketched_board(sketches, 0).stream
  Layout { spots, columns, rows } = lay_out(stream)
  expect links_of(stream).all(link => spots[link.from].column < spots[link.to].column)
  for at, spot in spots {
    expect 0 <= spot.column < columns and 0.0 <= spot.row <= F64(rows - 1)
    expect spots[..at].all(
      other => other.column != spot.column or (other.row - spot.row).abs() >= 1.0
    )
  }
}

test "a route leaves out side channels, and the water above its source" {
  stream = board_of([
    patch(1, to: [2]),
    patch(2, to: [3, 4]),
    patch(3, to: [5]),
    patch(4),
    patch(5),
  ]).stream
  expect seed_route(stream, links_of(stream), [1], 4).map(link => (link.from, link.to))
    == [(1, 2), (2, 4)]
}
