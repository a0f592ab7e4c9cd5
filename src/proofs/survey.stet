// Why an item whose walks are all reached has a path to each side that it needs.
part of survey

// Whether the survey has a walk for each goal, and each that's reached has its path.
spec fn answers(survey: Survey, wanted: [Goal], site: Site, width: Int) -> Bool {
  survey.walks.size == wanted.size
    and every i in 0..wanted.size { survey.walks[i].0 == wanted[i] }
    and every (goal, outcome) in survey.walks {
      if outcome is :reached(path) {
        any face in goal.faces { leads_to(site, width, face, path) }
      }
    }
}

proof fn reached_piece_has_paths(
  survey: Survey,
  wanted: [Goal],
  site: Site,
  width: Int,
  index: Size,
  piece: Piece,
  place: Placement,
) {
  require answers(survey, wanted, site, width), survey.reaches(:piece(index))
  require has_goals_for(wanted, index, piece, place), piece.access != :not_used
  claim survey.has_paths_to_use(site, width, piece, place)
}
