import ./samples { at, home, report }

const late = at("2026-03-02 23:00")

test "a chain of reports is one episode, and a minute's gap starts another" {
  ana = report("Ana", late, 10, "  An ENGINE,\nrevving ")
  bo = report("Bo", late + 2, 3, kind: :alarm)
  cy = report("Cy", late + 10, 5)
  again = report("Ana", late + 16, 1)
  episodes = episodes_of([again, cy, home("Di", late - 60, 600), bo, ana])
  expect episodes.map(episode => episode.span.minutes()) == [15, 1]
  expect episodes.map(episode => episode.reports) == [[ana, bo, cy], [again]]
  expect episodes[0].kinds() == [Kind.engine, :alarm]
}

test "being home is no episode" { expect episodes_of([home("Ana", late, 60)]).is_empty() }
