type First = Int where 0 <= it <= 3
type Stations = Int where 4 <= it <= 6
type Step = push(First, Stations) | pop

test "the arrival with the best rank goes next, and only once" (steps: List<Step>) {
  // The model has each waiting arrival's most stations.
  var queue = Queue(4), model = Map<Int, Int>()
  for step in steps {
    match step {
      :push(first, stations) => {
        queue.push(Rank { score: Score { stations, s_arrivals: 0, misfit: 0 }, first })
        model[first] = max(model.get(first) else stations, stations)
      }
      :pop => {
        best = model.map((first, stations) => (-stations, first)).min().map(((_, first)) => first)
        expect queue.pop().map(first => Int(first)) == best
        if best is some(first) { _ = model.swap_remove(first) }
      }
    }

    expect model.all(
      (_, stations) => queue.best_rank() is some(rank) and rank.score.stations >= stations
    )
  }
}
