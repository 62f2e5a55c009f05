// Reports that overlap or touch describe one disturbance, which is called an episode.
import ./diary { Entry, Kind }
import ./nights { was_noisy }
import ./timeline { Span, are_apart, covers }

// An episode lasts for just the minutes that its reports cover, and keeps those reports whole.
pub type Episode { pub readonly span: Span, pub readonly reports: List<Entry> }
  claim every minute: Int {
    @span.has(minute) == any report in @reports { report.start <= minute < report.end }
  }
  claim every report in @reports { @span.start <= report.start and report.end <= @span.end }

fn Episode.of(report: Entry) -> Episode { Episode { span: report.span(), reports: [report] } }

fn Episode.with_report(take self, report: Entry) -> Episode {
  proved require @span.start <= report.start <= @span.end

  span = Span { start: @span.start, end: max(@span.end, report.end) }
  Episode { span, reports: @reports + [report] }
}

pub fn episodes_of(entries: [Entry]) -> List<Episode> {
  // Every report is in exactly one episode, just as it was written, and nothing else is.
  claim is_permutation(
    result.flat_map(episode => episode.reports),
    entries.filter(entry => entry.is_report()),
  )

  // They're in order, and no two share a minute or even touch.
  claim every later in 0..result.size {
    every earlier in 0..later { result[earlier].span.end < result[later].span.start }
  }

  var episodes = List<Episode>()
  reports = entries.filter(entry => entry.is_report()).sorted_by(report => report.start)
  for at, report in reports {
    invariant episodes.flat_map(episode => episode.reports) == reports[..at]
    invariant every later in 0..episodes.size {
      every earlier in 0..later { episodes[earlier].span.end < episodes[later].span.start }
    }

    invariant every episode in episodes {
      every next in reports[at..] { episode.span.start <= next.start }
    }

    if episodes.last() is some(last) and report.start <= last.span.end {
      joined = last.with_report(report)
      episodes.pop()
      episodes.push(joined)
    } else {
      episodes.push(Episode.of(report))
    }
  }

  episodes
}

// The episodes that reach into the window. Each is whole, even where it runs outside.
pub fn episodes_in(entries: [Entry], window: Span) -> List<Episode> {
  claim result == episodes_of(entries)
    .filter(episode => episode.span.start < window.end and window.start < episode.span.end)

  // No report in the window goes missing, and none is invented.
  claim every entry in entries {
    if entry.noise is not none and entry.start < window.end and window.start < entry.end {
      any episode in result { episode.reports.has(entry) }
    }
  }

  claim every episode in result {
    every report in episode.reports { entries.has(report) and report.noise is not none }
  }

  // So they cover each of its noisy minutes just once, and none of its others.
  claim are_apart(result.map(episode => episode.span))
  claim every minute in window.start..window.end {
    covers(result.map(episode => episode.span), minute) == was_noisy(entries, minute)
  }

  all = episodes_of(entries)
  spec reports = all.flat_map(episode => episode.reports)
  prove every entry in entries { entry.noise is none or reports.has(entry) }
  prove every report in reports { entries.has(report) and report.noise is not none }
  prove every episode in all {
    every report in episode.reports {
      reports.has(report) and episode.span.start <= report.start and report.end <= episode.span.end
    }
  }

  found = all.filter(episode => episode.span.overlaps(window))
  prove every entry in entries {
    if entry.noise is not none and entry.start < window.end and window.start < entry.end {
      any episode in found { episode.reports.has(entry) }
    }
  }

  prove every episode in found {
    every report in episode.reports { entries.has(report) and report.noise is not none }
  }

  prove every minute in window.start..window.end {
    (any episode in found { episode.span.has(minute) }) == was_noisy(entries, minute)
  }

  found
}

pub fn Episode.kinds(self) -> List<Kind> {
  Kind.all.filter(kind => @reports.any(report => report.noise == kind))
}
