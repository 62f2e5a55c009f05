// Each episode that broke a promise of no noise, and where to read it in full.
import ../rules/breaches { Breach }
import ../rules/clock
import ../words
import ./episode_card

// A summary has the episodes further down. Paper has no links, so each is named by its number too.
pub view BreachList(breaches: List<Breach>, is_in_summary: Bool) {
  <div class="breaches">
    <h4>"{breaches.size.with_noun("episode", "episodes")} broke it"</h4>
    <ol>
      for breach in breaches {
        anchor = episode_card.anchor(breach.span)
        evening = clock.evening_of(clock.night_of(breach.span.start))
        <li>
          <a href={if is_in_summary { "#{anchor}" } else { "/nights/{evening}#{anchor}" }}>
            {words.day_and_times(breach.span)}
          </a>
          <span><b>{words.duration(breach.minutes)}</b>" against the promise"</span>
          <small>
            "Episode {breach.at + 1} {if is_in_summary { "below" } else { "in the full summary" }}"
          </small>
        </li>
      }
    </ol>
  </div>
}
