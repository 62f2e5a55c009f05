import locale
import ../rules/clock
import ../rules/nights { Night }
import ../rules/patterns
import ../rules/slots { Slot }
import ../state
import ../words

pub view PatternList(nights: List<Night>) {
  live found = patterns.patterns_in(nights)

  if @found.is_empty() {
    <p class="empty">
      "No weekly pattern so far. That takes noise within the same half hour on {patterns.needed_repeats} of the same weekday, and on at least half of those that someone heard."
    </p>
  } else {
    <ul class="patterns">
      for slot in @found key (slot.weekday, slot.hours.start) { <Pattern slot={slot}/> }
    </ul>
  }
}

view Pattern(slot: Slot) {
  <li class="pattern">
    <h3>{words.weekly(slot.weekday, slot.hours)}</h3>
    <p class="when">
      "{words.hours(slot.hours)} · {slot.usual_kind(state.entries)?.label else ""}"
    </p>
    <p class="count">
      <b>"{slot.noisy_nights.size} of {slot.known()}"</b>
      " weeks that were heard"
      if slot.unknown > 0 { ", with {slot.unknown} more unknown" }
    </p>
    <p class="evidence">
      for night in slot.noisy_nights {
        <a href="/nights/{clock.evening_of(night)}">
          {locale.date(clock.date_of(slot.hours.on(night).start), :month_and_day)}
        </a>
      }
    </p>
  </li>
}
