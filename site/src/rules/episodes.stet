// Reports that overlap or touch describe one disturbance, which is called an episode.
import unicode
import ./diary { Entry, Kind }
import ./timeline { Span }

// An episode lasts for just the minutes that its reports cover, and keeps those reports whole.
pub type Episode { pub readonly span: Span, pub readonly reports: List<Entry> }
  claim every minute: Int {
    @span.has(minute) == any report in @reports { report.start <= minute < report.end }
  }

fn Episode.of(report: Entry) -> Episode { Episode { span: report.span(), reports: [report] } }

fn Episode.with_report(take self, report: Entry) -> Episode {
  proved require @span.start <= report.start <= @span.end

  span = Span { start: @span.start, end: max(@span.end, report.end) }
  Episode { span, reports: @reports + [report] }
}

pub fn episodes_of(entries: [Entry]) -> List<Episode> {
  // Every report is in exactly one episode, just as it was written, and nothing else is.
  claim is_permutation(
    result.flat_map(episode => episode.reports),
    entries.filter(entry => entry.is_report()),
  )

  // They're in order, and no two share a minute or even touch.
  claim every later in 0..result.size {
    every earlier in 0..later { result[earlier].span.end < result[later].span.start }
  }

  var episodes = List<Episode>()
  reports = entries.filter(entry => entry.is_report()).sorted_by(report => report.start)
  for at, report in reports {
    invariant episodes.flat_map(episode => episode.reports) == reports[..at]
    invariant every later in 0..episodes.size {
      every earlier in 0..later { episodes[earlier].span.end < episodes[later].span.start }
    }

    invariant every episode in episodes {
      every next in reports[at..] { episode.span.start <= next.start }
    }

    if episodes.last() is some(last) and report.start <= last.span.end {
      joined = last.with_report(report)
      episodes.pop()
      episodes.push(joined)
    } else {
      episodes.push(Episode.of(report))
    }
  }

  episodes
}

pub fn Episode.kinds(self) -> List<Kind> {
  Kind.all.filter(kind => @reports.any(report => report.noise == kind))
}

// The people who made these entries. "Ana" and "ana " are one neighbor, and not two witnesses.
pub fn neighbors_in(entries: [Entry]) -> List<Text> {
  var spellings = Set<Text>(), names = Map<Text, Text>()
  for entry in entries { spellings.add(entry.neighbor) }
  for name in spellings { _ = names.get_or_insert(unicode.name_key(name), name) }
  names.values()
}

pub fn entries_by(neighbor: Str, entries: [Entry]) -> List<Entry> {
  key = unicode.name_key(neighbor)
  entries.filter(entry => unicode.name_key(entry.neighbor) == key)
}
