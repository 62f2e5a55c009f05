// How the page puts a verdict into sentences. What was promised is worded in promise_words.stet.
import ./promise_words
import ./rules/change { change_in }
import ./rules/clock { Hours }
import ./rules/figures { shown_since }
import ./rules/noisy_times
import ./rules/periods { Weekday }
import ./rules/promise { Comparison, Goal, Promise, Verdict, needed_nights }
import ./words

// The nights that were judged. Only the whole diary can say how things stand so far.
pub type Scope = whole | extract

// A verdict without its reason.
type Answer = kept | broken | too_close | too_soon

table answer_of(verdict: Verdict) -> Answer {
  :kept                                         => :kept
  :broken                                       => :broken
  :unclear or :unheard_since or :unheard_before => :too_close
  :too_few_before or :too_few_since or :missed_weekday or :unheard_weekday => :too_soon
}

pub fn headline(verdict: Verdict, scope: Scope) -> Str {
  match answer_of(verdict) {
    :kept if scope == :extract => "The promise was kept on these dates"
    :kept => "The promise has been kept so far"
    :broken => "The promise has not been kept"
    :too_close => "It's too close to call"
    :too_soon => "It's too soon to say"
  }
}

pub fn reason(comparison: Comparison, promised: Promise, scope: Scope) -> Text {
  sentences = grounds(comparison, promised, scope) + listen_at(missed_weekdays(comparison))
  sentences.join(" ")
}

// The first screen names just the weekdays to listen on, and not their times. It has no figures, so
// it only says what's left out of them if it gives the change between them.
pub fn brief_reason(comparison: Comparison, promised: Promise) -> Text {
  var sentences = grounds(comparison, promised, :whole)
  missed = missed_weekdays(comparison)
  if not missed.is_empty() { sentences.push(listen_on(missed)) }
  gives_change = promised.goal != :stop and answer_of(comparison.verdict) != :too_soon
  if gives_change and left_out(comparison, promised.goal) is some(note) { sentences.push(note) }
  sentences.join(" ")
}

// The sentences that say why the verdict is what it is.
fn grounds(comparison: Comparison, promised: Promise, scope: Scope) -> List<Text> {
  Comparison { before, since, weekdays, verdict, .. } = comparison
  Promise { goal, cover, .. } = promised
  needed = needed_nights(weekdays.size)
  match verdict {
    :too_few_before => [
      "It takes {needed} nights that count from before the promise, and these dates have {before.counted}.",
    ]
    :too_few_since => [
      "It takes {needed} nights that count since the promise, and these dates have {since.counted}.",
    ]
    :missed_weekday => [
      "Each weekday that has had {promise_words.noise(cover)} needs a night that counts since the promise.",
    ]
    :unheard_weekday => [
      "{if cover.has_every_night() { "Every weekday" } else { "Every weekday that it covers" }} needs a night that counts since the promise, in case the noise has moved.",
      listen_on(weekdays.filter(day => day.is_unheard())),
    ]
    :unclear => [
      describe_change(comparison, promised),
      "But noise that's left out of the figures could tip it the other way.",
    ]
    :unheard_since => [
      describe_change(comparison, promised),
      "But part of the noisy times went unheard, and noise then could tip it the other way.",
    ]
    :unheard_before => [
      describe_change(comparison, promised),
      "But part of the noisy times went unheard before the promise, and noise then could tip it the other way.",
    ]
    :kept if goal == :stop => [
      "{if scope == :extract { "On these dates, no" } else { "No" }} {promise_words.noise_by_kind(cover)} has been reported {promise_words.times(cover)} since, and {since.counted} nights count.",
    ]
    :broken if goal == :stop => [
      "The yard promised no noise {promise_words.limits(cover)}.",
      "There has been {words.duration(since.all_noisy)} since, on {since.disturbed.with_noun("night", "nights")}.",
    ]
    :kept | :broken => [describe_change(comparison, promised)]
  }
}

// The weekdays whose noisy times have yet to be heard since, unless the verdict didn't wait for
// them.
fn missed_weekdays(comparison: Comparison) -> List<Weekday> {
  if answer_of(comparison.verdict) != :too_soon { return [] }
  comparison.weekdays.filter(day => day.is_missed())
}

fn listen_on(weekdays: [Weekday]) -> Text { "Listen on {nights_on(weekdays)}." }

// A sentence for each stretch. Weekdays that have the same hours are named together.
fn listen_at(weekdays: [Weekday]) -> List<Text> {
  var by_hours = Map<Hours, List<Weekday>>()
  for day in weekdays {
    hours = noisy_times.hours_around(day.noisy_times) else panic("a missed weekday has noisy times")
    by_hours.get_or_insert(hours, []).push(day)
  }

  by_hours.map((hours, days) => "On {nights_on(days)}, listen from {words.hours(hours)}.")
}

pub fn left_out(comparison: Comparison, goal: Goal) -> Text? {
  weekdays = comparison.weekdays.filter(day => day.is_left_out())
  if weekdays.is_empty() { return none }
  which = if shown_since(comparison, goal) is :in_all(_) {
    "the figure before"
  } else {
    "both figures"
  }

  "{nights_on(weekdays)} are left out of {which}, because none counts from before the promise."
}

fn nights_on(weekdays: [Weekday]) -> Text { promise_words.nights(weekdays.map(day => day.number)) }

fn describe_change(comparison: Comparison, promised: Promise) -> Text {
  (limits, noise) = (promise_words.limits(promised.cover), promise_words.noise(promised.cover))
  found = match change_in(comparison) {
    :down(percent) => "Noise {limits} is down {percent}%."
    :same => "Noise {limits} hasn't changed."
    :up(percent) => "Noise {limits} is up {percent}%."
    :still_none => "A typical week had no {noise}, before or since."
    :begun => "A typical week had no {noise} before, and has had some since."
    :unknown => "No weekday has nights that count on both sides, so the change is unknown."
  }

  "{found} The yard promised a cut of {100 - promised.goal.percent_left}%."
}
