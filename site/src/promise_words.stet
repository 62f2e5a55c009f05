// How the page says what a promise is for, so that a reader can always tell what's covered.
import locale
import ./rules/cover { Cover, usual_cover }
import ./rules/diary { Kind }
import ./rules/promise { Goal }
import ./words

// As in "Half the noise from engines in quiet hours on Friday nights, or less".
pub fn terms(promised: Goal, cover: Cover) -> Text { goal(promised, "noise {limits(cover)}") }

pub fn goal(promised: Goal, noise: Str) -> Text {
  "{promised.amount} {noise}{if promised == :stop { "" } else { ", or less" }}"
}

// What follows "noise", as in "from engines in quiet hours on Friday nights".
pub fn limits(cover: Cover) -> Text {
  if cover.has_every_kind() { times(cover) } else { "from {sources(cover)} {times(cover)}" }
}

// As in "noise from engines", or just "noise" if every kind is covered.
pub fn noise_by_kind(cover: Cover) -> Text {
  if cover.has_every_kind() { "noise" } else { "noise from {sources(cover)}" }
}

fn sources(cover: Cover) -> Text { locale.list(cover.kinds.map(kind => Text(source(kind)))) }

table source(kind: Kind) -> Str {
  :engine   => "engines"
  :alarm    => "reversing alarms"
  :banging  => "banging or crashing"
  :forklift => "forklifts or cages"
  :cooling  => "refrigeration units"
  :voices   => "shouting or radios"
  :other    => "sources reported as “Other noise”"
}

// Hours of its own are always given by the clock, even if they match the quiet hours for now.
pub fn times(cover: Cover) -> Text {
  hours = match cover.hours {
    some(own) => "between {locale.time(own.from())} and {locale.time(own.until())}"
    none => "in quiet hours"
  }

  if cover.has_every_night() { return hours }
  when = "{hours} on {nights(cover.weekdays)}"
  if mornings(cover) is some(days) { "{when} ({days})" } else { when }
}

// As in "Monday and Tuesday nights".
pub fn nights(weekdays: [Int]) -> Text { "{names(weekdays)} nights" }

// Nobody thinks of 8 am on Sunday as Saturday night, so hours after midnight name their own day
// too.
fn mornings(cover: Cover) -> Text? {
  hours = try cover.hours
  if hours.from().hour >= 12 { return none }
  "{names(cover.weekdays.map(number => number + 1))} mornings"
}

fn names(weekdays: [Int]) -> Text { locale.list(weekdays.map(number => words.weekday(number))) }

// For a figure that stands near the terms, and mustn't be taken for all the noise.
pub fn noise(cover: Cover) -> Str {
  if cover == usual_cover { "noise" } else { "covered noise" }
}
