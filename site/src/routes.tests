test "every route ends in its dancer's new place, and nobody bumps into anyone on the way" {
  (figure, couples) = (Figure.all[each(0..10)], each(3, 4))
  for place in 0..couples * 2 {
    path = route(figure, couples, place)
    expect path.at(0.0) == point_of(place)
    expect path.at(1.0).distance_to(point_of(figure.destination(couples, place))) < 0.0001
    for other in 0..place {
      for step in 0..50 {
        progress = F64(step) / 50.0
        expect path.at(progress).distance_to(route(figure, couples, other).at(progress)) > 0.3
      }
    }
  }
}
