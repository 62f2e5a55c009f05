// The street that's on show, and the one that's saved in this browser.
import locale
import storage
import ./example
import ./rules/clock { Hours }
import ./rules/cover { Covered }
import ./rules/diary { Entry }
import ./rules/promise { Promise }
import ./rules/street { Choices, Recorded, Street }
import ./rules/survey { Survey, dates_so_far }

live store = storage.slot("street", Street.blank(), area: :unsent, shows_notice: false)
live author = storage.slot("author", "", shows_notice: false)

// These follow the clock a little behind, so a handler that needs the time calls `read_clock`.
// `now` is the minute on the wall clock, which jumps when the clocks change.
pub var moment = Clock.now()
pub var now = wall_minute(@moment)

pub live own = @store.value
pub live has_save_failed = @store.has_failed
pub live is_unreadable = @store.is_unreadable
pub live my_name = @author.value
pub live is_example = @own.is_blank()

// The example's neighbors write up their nights at eight in the morning.
live last_example_night = clock.night_of(@now - 20 * 60)

pub live shown = if @is_example { example.example_street(@last_example_night) } else { @own }
pub live name: Text = if @shown.name.is_empty() { "Our street" } else { @shown.name }
pub live promises = @shown.promises_in_order()
pub live entries = @shown.diary.counted(@now)
pub live dates = dates_so_far(@entries, @shown.quiet_hours, @now)
pub live last_over = @shown.quiet_hours.last_finished(@now)
pub live whole_survey = Survey.of(@entries, @shown.quiet_hours, @dates, @last_over)

pub fn covered_by(promised: Promise) -> Covered {
  Covered.of(@entries, promised.cover, @shown.quiet_hours, @dates, @now)
}

pub fn add_entries(added: [Entry], by_name: Str) {
  @author.set(by_name)
  @store.change(street => for entry in added { street.diary.add(entry) })
}

pub fn set_withdrawn(id: Str, is_withdrawn: Bool) {
  @store.change(street => street.diary.set_withdrawn(id, is_withdrawn))
}

pub fn set_street(name: Str, quiet_hours: Hours) {
  @store.change(street => (street.name, street.quiet_hours) = (name, quiet_hours))
}

pub fn record_promise(promise: Promise, shown: Recorded?) {
  @store.change(street => street.record(promise, shown))
}

pub fn remove_promise(shown: Recorded) { @store.change(street => street.remove(shown)) }

pub fn take_in(theirs: Street, choices: Choices) {
  @store.change(street => street.take_in(theirs, choices))
}

pub fn erase() {
  @store.set(Street.blank())
  @author.set("")

  // A slot sets aside any text that it couldn't read in full, under keys such as "street.unread".
  for key in Storage.keys(:unsent) {
    if key.starts_with("street.") { _ = Storage.set(:unsent, key, none) }
  }
}

pub fn wall_minute(at: Moment) -> Int {
  offset = locale.utc_offset(at) else panic("a browser knows its own time zone")
  (at + offset).ms().floor_div(60_000)
}

pub fn read_clock() -> Int {
  @moment = Clock.now()
  @now = wall_minute(@moment)
  @now
}

task keep_time {
  loop {
    await sleep(20s)
    _ = read_clock()
  }
}
