// The episodes that broke a promise of no noise. An episode goes by all the noise, so only some of
// its minutes may be the promise's.
import ./clock { Hours }
import ./cover { Covered }
import ./nights { Night }
import ./promise { Promise }
import ./survey { Survey }
import ./timeline { Span }

// `at` is the episode's place among its survey's, and `span` is the whole episode's.
pub data Breach { key at: Int, span: Span, minutes: Int }

// Each episode that has covered noise since the promise, on the nights of the survey.
pub fn breaches_in(found: Survey, diary: Covered, promised: Promise) -> List<Breach> {
  first_night = promised.first_night.day_number()
  disturbed = diary.nights.filter(
    night => found.dates.has(night.number) and night.number >= first_night and night.tally.noisy > 0
  )

  var breaches = List<Breach>()
  for at, episode in found.episodes {
    minutes = disturbed.sum(night => noise_during(episode.span, night, diary.hours))
    if minutes > 0 { breaches.push(Breach { at, span: episode.span, minutes }) }
  }

  breaches
}

fn noise_during(span: Span, night: Night, hours: Hours) -> Int {
  window = hours.on(night.number)
  if not span.overlaps(window) { return 0 }
  night.record.noise.minutes_in(Span {
    start: max(span.start, window.start),
    end: min(span.end, window.end),
  })
}
