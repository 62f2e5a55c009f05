// The noise that comes back every week, and a map of the week's hours.
import widgets/tabs
import widgets/tooltips
import ../frame { Frame }
import ../parts/pattern_list { PatternList }
import ../parts/track { Axis }
import ../rules/nights { Night }
import ../rules/slots { Slot }
import ../state
import ../words

table Part | label: Str {
  whole    | "All nights"
  before   | "Before promise"
  since    | "Since promise"
}

pub view Weekly() at "/patterns" in Frame {
  var part = Part.whole

  <title>"Patterns · Noise Diary"</title>
  <hgroup>
    <h1>"Weekly patterns"</h1>
    <p>"Noise that keeps to a timetable is noise that can be rescheduled."</p>
  </hgroup>
  if state.shown.promise is some(promise) {
    <tabs.Tabs
      id="part"
      aria-label="Nights"
      items={Part.all}
      selected={@part}
      on.select={@part = value}
    >
      view label(part) { {part.label} }
    </tabs.Tabs>
    <tabs.Panel id="part">
      <Findings
        nights={state.whole_survey.nights.filter(
          night => @part == :whole or promise.applies_to(night) == (@part == :since)
        )}
      />
    </tabs.Panel>
  } else {
    <Findings nights={state.whole_survey.nights}/>
  }
}

view Findings(nights: List<Night>) {
  <div class="findings">
    <PatternList nights={nights}/>
    <hgroup>
      <h2>"Hour by hour"</h2>
      <p>
        "A number says how many weeks had noise in that hour. The stronger its color, the greater their share of the weeks that were heard."
      </p>
    </hgroup>
    <div class="week">
      <span></span>
      <Axis/>
      for weekday in 0..7 {
        <span>
          "{words.weekday(weekday, short: true)}–{words.weekday(weekday + 1, short: true)}"
        </span>
        <div class="hours" data-weekday={weekday}>
          for slot in slots.hour_by_hour(nights, weekday) key slot.hours.start {
            <Hour slot={slot}/>
          }
        </div>
      }
    </div>
    <ul class="legend">
      <li><span class="swatch is-noise"></span>"Noise"</li>
      <li><span class="swatch is-listening"></span>"Quiet whenever it was heard"</li>
      <li><span class="swatch is-unheard"></span>"Never heard well enough to say"</li>
    </ul>
    <tooltips.Tooltips/>
  </div>
}

view Hour(slot: Slot) {
  noisy = slot.noisy_nights.size
  when = "{words.weekly(slot.weekday, slot.hours)}, {words.hours(slot.hours)}"

  if slot.known() == 0 {
    <span class="hour is-unheard" data-tip="{when}: unknown"></span>
  } else if noisy == 0 {
    <span
      class="hour is-listening"
      data-tip="{when}: quiet in {slot.quiet.with_noun("week", "weeks")}"
    ></span>
  } else {
    description = "{when}: noise in {noisy} of {slot.known().with_noun("week", "weeks")}"
    <span
      class="hour noisy"
      role="img"
      aria-label={description}
      data-tip={description}
      style.--share="{noisy * 100 / slot.known()}%"
    >
      "{noisy}"
    </span>
  }
}
