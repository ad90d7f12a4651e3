type Few = Int where 1 <= it <= 5

test "each byte goes to exactly one job" (files: List<(u8, Bool)>, cores: Few, block_bytes: Few) {
  pieces = List.filled_by(files.size, file => Piece { file, start: 3, end: 3 + files[file].0 })
  by_series = pieces.filter(piece => files[piece.file].1)
  by_edition = pieces.filter(piece => not files[piece.file].1)

  var reached = pieces.map(piece => piece.start)
  for job in jobs(by_series, by_edition, cores, block_bytes) {
    expect job.is_sorted_by(piece => (piece.file, piece.start))
    for piece in job {
      expect piece.start == reached[piece.file]
      reached[piece.file] = piece.end
    }
  }

  expect reached == pieces.map(piece => piece.end)
}

test "monthly files are cut across" {
  months = List.filled_by(9, file => Piece { file, start: 0, end: 100 })
  expect jobs([], months, 2, 50)[1] == months.map(piece => Piece { ..piece, start: 50 })
}
