import ./helpers { Sketch, severed_by_removing, sketched_board }

// A sketch has two links, which often run around a patch, so each board is also tried with one.
test "the losses are those that are found by walking the links" (sketches: List<Sketch>) {
  for drawn in [sketches, sketches.map(it => Sketch { ..it, to: [it.to[0] % 2; 2] })] {
    board = sketched_board(drawn, 100)
    patches = board.stream.patches
    for gone in patches {
      var after = copy board
      after.remove_patch(gone.id)
      (found, severed) = (losses(board.stream, after.stream), severed_by_removing(patches, gone.id))
      expect found.cut_off.map(at => patches[at]) == patches.filter(
        it => severed.any(((from, to)) => to == it and from.species == it.species)
      )
      expect found.is_stream_cut == severed.any(pair => pair.0.id != gone.id)
    }
  }
}
