// Records a promise and what it covers, or changes or removes one.
import time
import ../promise_words
import ../rules/clock
import ../rules/cover { Cover, usual_cover }
import ../rules/diary { Kind }
import ../rules/drafts { Problem }
import ../rules/promise { Goal, Promise }
import ../rules/street { Recorded }
import ../state
import ../words
import ./form_dialog { FormDialog }

pub view PromiseForm(shown: Recorded?, on.close) {
  var first_night: time.Date? = shown?.promise.first_night else clock.date_of(state.now)
  var goal = shown?.promise.goal else Goal.stop
  var wording: Text = shown?.promise.words else ""
  var kinds = (shown?.promise.cover else usual_cover).kinds
  var weekdays = (shown?.promise.cover else usual_cover).weekdays
  var has_own_hours = shown?.promise.cover.hours is not none
  var from: time.TimeOfDay? = (shown?.promise.cover.hours else state.own.quiet_hours).from()
  var until: time.TimeOfDay? = (shown?.promise.cover.hours else state.own.quiet_hours).until()
  var problem: Problem? = none

  fn typed_cover() -> Cover {
    drafts.cover_of(@kinds, @weekdays, if @has_own_hours { (@from, @until) } else { none })
  }

  fn submit() {
    cover = typed_cover()
    promised = Promise {
      first_night: @first_night else return,
      goal: @goal,
      words: @wording,
      cover,
    }

    state.record_promise(promised, shown)
    on.close()
  }

  fn remove(recorded: Recorded) {
    state.remove_promise(recorded)
    on.close()
  }

  <FormDialog
    title="What did the yard promise?"
    label="The promise"
    button="Save the promise"
    problem={edit @problem}
    is_long={true}
    on.submit={submit() catch found { @problem = found }}
    on.close={on.close()}
  >
    <div class="pair goal">
      <label>
        "From the night of"
        <input type="date" required min="2000-01-01" value={edit @first_night}/>
      </label>
      <label>
        "What counts as keeping it"
        <select value={edit @goal}>
          for choice in Goal.all {
            <option value={choice.name}>{promise_words.goal(choice, "noise")}</option>
          }
        </select>
      </label>
    </div>
    <Ticks legend="Kinds of noise" all_label="All kinds" options={Kind.all} ticked={edit @kinds}>
      view label(kind) { {kind.label} }
    </Ticks>
    <Ticks
      legend="Nights"
      all_label="Every night"
      hint="A night runs from noon to noon, so Sunday morning belongs to Saturday night."
      options={usual_cover.weekdays}
      ticked={edit @weekdays}
    >
      view label(number) { "{words.weekday(number)} night" }
    </Ticks>
    <fieldset>
      <legend>"Hours"</legend>
      <label>
        <input
          type="radio"
          name="hours"
          checked={not @has_own_hours}
          on.change={@has_own_hours = false}
        />
        "The quiet hours, now {words.hours(state.own.quiet_hours)}"
      </label>
      <label>
        <input
          type="radio"
          name="hours"
          checked={@has_own_hours}
          on.change={@has_own_hours = true}
        />
        "Its own hours"
      </label>
      if @has_own_hours {
        <div class="pair">
          <label>"From" <input type="time" value={edit @from}/></label>
          <label>"Until" <input type="time" value={edit @until}/></label>
        </div>
      }
    </fieldset>
    <label>"In their words" <textarea rows="2" value={edit @wording}></textarea></label>
    <p class="preview" role="status">
      {promise_words.terms(@goal, typed_cover()) catch _ { "" }}
    </p>
    view other_buttons() {
      if shown is some(recorded) {
        <button type="button" class="ghost danger" on.click={remove(recorded)}>"Remove it"</button>
      }
    }
  </FormDialog>
}

// The first box ticks or clears them all, so that choosing just one takes two clicks.
view Ticks<T: Copy + Equal + Owned>(
  legend: Str,
  all_label: Str,
  hint: Str? = none,
  options: [T],
  edit ticked: List<T>,
  label: view(T),
) {
  fn set(option: T, is_ticked: Bool) {
    @ticked.retain(other => other != option)
    if is_ticked { @ticked.push(option) }
  }

  <fieldset>
    <legend>{legend}</legend>
    <div class="ticks">
      <label class="all">
        <input
          type="checkbox"
          checked={@ticked.size == options.size}
          on.change={for option in options { set(option, checked) }}
        />
        {all_label}
      </label>
      for at, option in options key at {
        <label>
          <input type="checkbox" checked={@ticked.has(option)} on.change={set(option, checked)}/>
          label(option)
        </label>
      }
    </div>
    if hint is some(text) { <small>{text}</small> }
  </fieldset>
}
