test "there are few windows, and each is at most three times as long as the one before" {
  var history = History([])
  for recorded in 1..=1000 {
    history.record(Network(), Interval { stretches: [], levels: [] })
    lengths = history.windows(Network()).map(books => books.intervals)
    expect lengths.first() == 1 and lengths.last() == recorded
    expect 1 << lengths.size <= 4 * recorded
    for i in 1..lengths.size { expect lengths[i - 1] < lengths[i] <= 3 * lengths[i - 1] }
  }
}
