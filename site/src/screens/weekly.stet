// The noise that comes back every week, and a map of the week's hours.
import locale
import widgets/list_keys
import widgets/tabs
import widgets/tooltips
import ../frame { Frame }
import ../parts/pattern_list { PatternList }
import ../parts/track { Axis }
import ../rules/nights { Night }
import ../rules/slots { Slot }
import ../state
import ../words

table Part | label: Str {
  whole    | "All nights"
  before   | "Before promise"
  since    | "Since promise"
}

pub view Weekly() at "/patterns" in Frame {
  var part = Part.whole

  // The nights are split where a promise begins. That's the earliest, unless another is chosen.
  var chosen = 0
  live first_nights = Set.of(state.promises.map(one => one.promise.first_night)).into_list()

  <title>"Patterns · Noise Diary"</title>
  <hgroup>
    <h1>"Weekly patterns"</h1>
    <p>"Noise that keeps to a timetable is noise that can be rescheduled."</p>
  </hgroup>
  if (@first_nights.get(@chosen) else @first_nights.first()) is some(first_night) {
    if @first_nights.size > 1 {
      <label class="split-at">
        "Split at the promise from the night of"
        <select value={edit @chosen}>
          for at, evening in @first_nights key at {
            <option value="{at}">{locale.date(evening)}</option>
          }
        </select>
      </label>
    }
    <tabs.Tabs
      id="part"
      aria-label="Nights"
      items={Part.all}
      selected={@part}
      on.select={@part = value}
    >
      view label(part) { {part.label} }
    </tabs.Tabs>
    <tabs.Panel id="part">
      <Findings
        nights={state.whole_survey.nights.filter(
          night => @part == :whole
            or (night.number >= first_night.day_number()) == (@part == :since)
        )}
      />
    </tabs.Panel>
  } else {
    <Findings nights={state.whole_survey.nights}/>
  }
}

view Findings(nights: List<Night>) {
  <div class="findings">
    <PatternList nights={nights}/>
    <hgroup>
      <h2>"Hour by hour"</h2>
      <p>
        "A number says how many weeks had noise in that hour. The stronger its color, the greater their share of the weeks that were heard. Point at an hour, or move to it with the arrow keys, for its details."
      </p>
    </hgroup>
    <WeekMap nights={nights}/>
    <ul class="legend">
      <li><span class="swatch is-noise"></span>"Noise"</li>
      <li><span class="swatch is-listening"></span>"Quiet whenever it was heard"</li>
      <li><span class="swatch is-unheard"></span>"Never heard well enough to say"</li>
    </ul>
    <tooltips.Tooltips/>
  </div>
}

// The map is one stop for Tab, and the arrow keys move around it.
view WeekMap(nights: List<Night>) {
  var current = (0, 0)

  fn step(event: KeyEvent) {
    (weekday, hour) = @current
    if event.alt or event.ctrl or event.meta { return }
    if list_keys.move_for(event.key, :row) is some(move) {
      Window.focus(id_of(weekday, moved(move, hour, 24)))
    } else if list_keys.move_for(event.key, :column) is some(move) {
      Window.focus(id_of(moved(move, weekday, 7), hour))
    } else {
      return
    }

    event.prevent_default()
  }

  <div class="week" role="group" aria-label="Hour by hour" on.keydown={step(event)}>
    <span></span>
    <Axis/>
    for weekday in 0..7 {
      <span>"{words.weekday(weekday, short: true)}–{words.weekday(weekday + 1, short: true)}"</span>
      <div class="hours" data-weekday={weekday}>
        for hour, slot in slots.hour_by_hour(nights, weekday) key hour {
          <Hour
            slot={slot}
            id={id_of(weekday, hour)}
            tabindex={if @current == (weekday, hour) { 0 } else { -1 }}
            on.focus={@current = (weekday, hour)}
          />
        }
      </div>
    }
  </div>
}

fn id_of(weekday: Int, hour: Int) -> HtmlName { "hour-{weekday}-{hour}" }

fn moved(move: list_keys.Move, from: Int, count: Int) -> Int {
  list_keys.item_after(move, from, count, :stop, _ => true) else panic("every hour can be reached")
}

view Hour(slot: Slot, ...span) {
  noisy = slot.noisy_nights.size
  finding = if slot.known() == 0 {
    "unknown"
  } else if noisy == 0 {
    "quiet in {slot.quiet.with_noun("week", "weeks")}"
  } else {
    "noise in {noisy} of {slot.known().with_noun("week", "weeks")}"
  }

  description = "{words.weekly(slot.weekday, slot.hours)}, {words.hours(slot.hours)}: {finding}"

  <span
    class="hour"
    class.is-unheard={slot.known() == 0}
    class.is-listening={noisy == 0 and slot.quiet > 0}
    class.noisy={noisy > 0}
    role="img"
    aria-label={description}
    data-tip={description}
    style.--share="{noisy * 100 / max(1, slot.known())}%"
    ...
  >
    if noisy > 0 { "{noisy}" }
  </span>
}
