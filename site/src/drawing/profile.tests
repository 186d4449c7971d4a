import ../rules/catalog { fittings }

test "every fitting is drawn at its true length, with metal all along it" {
  for fitting in fittings {
    bands = of_piece(Piece { fitting }, false)
    expect (bands.sum(band => band.length) - F64(fitting.length())).abs() < 0.001
    for band in bands {
      expect 0.0 < band.inside.start < band.outside.start
      expect 0.0 < band.inside.finish < band.outside.finish
    }
  }
}
