// The two forms that add to the diary. They always write to the person's own, and never to the
// example.
import icons { Icon }
import locale
import page
import time
import unicode
import widgets/combobox
import widgets/toasts
import ../rules/clock
import ../rules/diary { Entry, Kind }
import ../rules/drafts { Problem }
import ../rules/names
import ../rules/timeline { Span }
import ../state
import ../words
import ./form_dialog { FormDialog }
import ./stopwatch { StartButton, Stopwatch }

// `times` are those that the form starts with, and `night` is the one that it was opened for.
type Form = noise(times: Span, night: Int?) | timed(times: Span) | home(times: Span, night: Int)

var open_form: Form? = none

// With a night, the forms start on that night. Otherwise they start on the latest times there are.
pub view EntryButtons(night: Int? = none) {
  fn open_noise() {
    latest = state.read_clock() - 5
    start = min(latest, night.map(number => state.own.quiet_hours.on(number).start) else latest)
    @open_form = :noise(Span { start, end: start + 5 }, night)
  }

  fn open_home() {
    hours = state.own.quiet_hours
    number = night else hours.last_finished(state.read_clock())
    @open_form = :home(hours.on(number), number)
  }

  <div class="row screen-only">
    <button class="primary" on.click={open_noise()}>
      <Icon name={icons.volume_2}/>"I heard noise"
    </button>
    <button on.click={open_home()}><Icon name={icons.house}/>"I was home"</button>
    if night is none { <StartButton/> }
  </div>
}

pub view EntryForms() {
  <Stopwatch on.write_up={@open_form = :timed(value)}/>
  match @open_form {
    some(:noise(times, night)) => <NoiseForm times={times} night={night}/>
    some(:timed(times)) => <NoiseForm times={times} night={none}/>
    some(:home(times, night)) => <HomeForm times={times} night={night}/>
    none => {}
  }
}

view NoiseForm(times: Span, night: Int?) {
  var name = state.my_name
  var date: time.Date? = clock.date_of(times.start)
  var from: time.TimeOfDay? = clock.time_of(times.start)
  var minutes: Int? = times.minutes()
  var kind: Kind? = none
  var wording = ""
  var problem: Problem? = none

  fn submit() {
    span = drafts.noise_span(@date, @from, @minutes, state.read_clock())
    if crosses_clock_change(span) { fail Problem.clocks_changed }
    if @kind is none { fail Problem.no_kind }
    save(@name, [span], @kind, @wording)
  }

  <FormDialog
    title="I heard noise"
    button="Add report"
    problem={edit @problem}
    on.submit={submit() catch found { @problem = found }}
    on.close={close()}
  >
    <ExampleWarning/>
    <NameField name={edit @name}/>
    <div class="fields">
      <StartFields label="Started at" date={edit @date} from={edit @from} night={night}/>
      <label>"Minutes" <input inputmode="numeric" value={edit @minutes}/></label>
    </div>
    <Preview spans={[drafts.noise_span(@date, @from, @minutes, state.now)] catch _ { [] }}/>
    <label>
      "Kind of noise"
      <select value={edit @kind}>
        <option value="">"Choose…"</option>
        for choice in Kind.all { <option value={choice.name}>{choice.label}</option> }
      </select>
    </label>
    <label>
      "In your own words"
      <textarea rows="3" aria-label="In your own words" value={edit @wording}></textarea>
      <small>"Optional. It's quoted exactly, and can't be edited later."</small>
    </label>
  </FormDialog>
}

view HomeForm(times: Span, night: Int) {
  var name = state.my_name
  var date: time.Date? = clock.date_of(times.start)
  var from: time.TimeOfDay? = clock.time_of(times.start)
  var until: time.TimeOfDay? = clock.time_of(times.end)
  var nights: Int? = 1
  var problem: Problem? = none

  fn submit() {
    save(@name, drafts.home_spans(@date, @from, @until, @nights, state.read_clock()), none, "")
  }

  <FormDialog
    title="I was home"
    button="Add time at home"
    problem={edit @problem}
    on.submit={submit() catch found { @problem = found }}
    on.close={close()}
  >
    <ExampleWarning/>
    <p class="muted">
      "Say when you were home to hear the yard, asleep or awake, on noisy nights too. Without this, no night can count as quiet."
    </p>
    <NameField name={edit @name}/>
    <div class="fields">
      <StartFields label="From" date={edit @date} from={edit @from} night={night}/>
      <label>"Until" <input type="time" value={edit @until}/></label>
    </div>
    <label>
      "Nights in a row"
      <input inputmode="numeric" aria-label="Nights in a row" value={edit @nights}/>
      <small>"To catch up, choose the first date and say how many nights had these hours."</small>
    </label>
    <Preview spans={drafts.home_spans(@date, @from, @until, @nights, state.now) catch _ { [] }}/>
  </FormDialog>
}

fn close() { @open_form = none }

view ExampleWarning() {
  if state.is_example {
    <p class="alert">"This will start your own diary, in place of the example."</p>
  }
}

view NameField(edit name: Text) {
  live known = names.neighbors_in(state.own.diary.entries.values())
  live matches = @known.filter(known => names.begins_with(known, @name))

  <label>
    "Your name"
    <combobox.Combobox
      text={@name}
      options={@matches}
      on.input={@name = value}
      on.pick={@name = value}
    >
      view row(known) { {known} }
    </combobox.Combobox>
  </label>
}

// With a night, the date follows the time so as to stay in it, until the date is changed by hand.
view StartFields(label: Str, edit date: time.Date?, edit from: time.TimeOfDay?, night: Int?) {
  var is_dated_by_hand = false

  fn follow_time() {
    if not @is_dated_by_hand and night is some(number) and @from is some(of_day) {
      @date = drafts.date_in(number, of_day)
    }
  }

  <label>"Date" <input type="date" value={edit @date} on.input={@is_dated_by_hand = true}/></label>
  <label>{label} <input type="time" value={edit @from} on.input={follow_time()}/></label>
}

// Spells out the days and the nights, since it's easy to pick the wrong side of midnight.
view Preview(spans: List<Span>) {
  <p class="preview" role="status">
    if spans.first() is some(first) and spans.last() is some(last) {
      (first_night, last_night) = (clock.night_of(first.start), clock.night_of(last.start))
      if spans.size == 1 {
        "{words.day_and_times(first)} ({words.duration(first.minutes())}), "
        "starting in the night of {words.night(first_night)}"
      } else {
        "{words.day(first.start)} through {words.day(last.start)}, {words.times(first)} each night, "
        "starting in the nights of {words.night(first_night)} through {words.night(last_night)}"
      }
    }
  </p>
}

fn save(name: Str, spans: [Span], noise: Kind?, wording: Str) {
  neighbor = unicode.trim(name)
  if neighbor.is_empty() { fail Problem.no_name }
  var added = List<Entry>()
  for span in spans {
    added.push(Entry {
      id: page.uuid(),
      neighbor,
      start: span.start,
      end: span.end,
      noise,
      words: wording,
      entered: state.now,
    })
  }

  state.add_entries(added, neighbor)
  if @open_form is some(:timed(span)) { stopwatch.mark_written_up(span) }
  close()
  if state.has_save_failed { return }
  toasts.show(
    if noise is none {
      "Your time at home is in the diary."
    } else {
      "Your report is in the diary."
    },
    kind: :success,
  )
}

// The diary goes by the clock, so such a report would be laid over the wrong minutes.
fn crosses_clock_change(span: Span) -> Bool {
  start = locale.moment_at(clock.date_of(span.start), clock.time_of(span.start)) else return false
  locale.utc_offset(start) != locale.utc_offset(start + 1m * (span.minutes() - 1))
}
