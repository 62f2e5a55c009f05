// An episode, with the reports that it was made from, word for word.
import avatar
import locale
import ../rules/clock { Hours }
import ../rules/diary { Entry }
import ../rules/episodes { Episode }
import ../rules/names { neighbors_in }
import ../rules/numbering { Numbering }
import ../rules/survey
import ../rules/timeline { Span }
import ../words

// No two episodes begin in the same minute.
pub fn anchor(span: Span) -> HtmlName { "episode-{span.start}" }

// An episode can run on outside the nights that are on show. `share` is how many of its minutes
// were in their quiet hours, and `shown` names them, as in "this night". With a `numbering`, the
// neighbors' names are hidden.
pub view EpisodeCard(
  episode: Episode,
  quiet_hours: Hours,
  share: Int,
  shown: Str,
  numbering: Numbering? = none,
  children: view(),
) {
  intrusion = survey.whole_intrusion(episode.span, quiet_hours)
  neighbors = neighbors_in(episode.reports).size
  reported = episode.reports.sum(report => report.span().minutes())

  <article class="episode" id={anchor(episode.span)}>
    <header>
      <h3>{words.day_and_times(episode.span)}</h3>
      <span class="badge" class.danger={intrusion > 0}>
        if intrusion > 0 {
          "{words.duration(intrusion)} in quiet hours"
          if share < intrusion {
            ", {if share == 0 { "none" } else { words.duration(share) }} of it on {shown}"
          }
        } else {
          "Outside quiet hours"
        }
      </span>
      children()
    </header>
    <p class="facts">
      "{locale.list(episode.kinds().map(kind => kind.label))} for {words.duration(episode.span.minutes())}, "
      "heard by {neighbors.with_noun("neighbor", "neighbors")}."
      if reported > episode.span.minutes() {
        " The reports add up to {words.duration(reported)}, but each minute counts once."
      }
    </p>
    <ul>
      for report in episode.reports {
        <Report report={report} whole={episode.span} numbering={numbering}/>
      }
    </ul>
  </article>
}

view Report(report: Entry, whole: Span, numbering: Numbering?) {
  fn percent(minutes: Int) -> F64 { (F64(minutes * 100) / F64(whole.minutes())).round_to(2) }

  when = if words.needs_days(whole) {
    words.day_and_times(report.span())
  } else {
    words.times(report.span())
  }

  number = numbering.map(
    numbers => numbers.number_of(report.neighbor) else panic("a counted report has a number")
  )

  <li class="report">
    // An Avatar would give Neighbor 1 and Neighbor 10 the same initials.
    if number is some(digits) {
      <span class="avatar">"{digits}"</span>
    } else {
      <avatar.Avatar name={report.neighbor}/>
    }
    <div>
      <p class="source">
        <b dir="auto">{number.map(words.neighbor) else report.neighbor}</b>
        " · {when} · {report.noise?.label else ""}"
      </p>
      if not report.words.is_blank() { <blockquote dir="auto">{report.words}</blockquote> }
      <p class="entered">"Entered {words.day(report.entered)}, {words.time(report.entered)}"</p>
    </div>
    <span class="share" aria-hidden="true">
      <i
        style.margin-left="{percent(report.start - whole.start)}%"
        style.width="{percent(report.span().minutes())}%"
      ></i>
    </span>
  </li>
}
