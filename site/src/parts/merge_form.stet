// Says what's in a neighbor's file, and adds it to the diary if the person agrees.
import locale
import widgets/dialog
import widgets/toasts
import ../promise_words
import ../rules/diary { Entry }
import ../rules/names { neighbors_in }
import ../rules/promise { Promise }
import ../rules/street { Choices, News, Street }
import ../state
import ../words

pub view MergeForm(theirs: Street, on.close) {
  // A newcomer takes the street's terms. Anyone else keeps their own, unless they say otherwise.
  var takes_hours = state.own.diary.entries.size == 0
  var ticked = theirs.promises.filter(_ => state.own.promises.is_empty())
  live offered = state.own.promises_new_in(theirs)
  live news = state.own.news_in(theirs)

  fn tick(promised: Promise, is_ticked: Bool) {
    @ticked.retain(other => other != promised)
    if is_ticked { @ticked.push(promised) }
  }

  fn submit() {
    state.take_in(theirs, Choices { takes_hours: @takes_hours, promises: @ticked })
    if not state.has_save_failed { toasts.show("The diaries are merged.", kind: :success) }
    on.close()
  }

  <dialog.Dialog aria-label="Merge" on.close={on.close()}>
    <form on.submit={submit()}>
      <h2>"Merge this into your diary?"</h2>
      if not state.own.name.is_empty()
          and not theirs.name.is_empty()
          and theirs.name != state.own.name {
        <p class="alert warning">
          "This file is for {theirs.name}, and your diary is for {state.own.name}."
        </p>
      }
      <ul class="news">
        for line in describe(@news) { <li>{line}</li> }
      </ul>
      <Changes
        class="withdraws"
        title="It withdraws {@news.withdrawn.size} of the entries that you have"
        entries={@news.withdrawn}
      />
      <Changes
        class="restores"
        title="It restores {@news.restored.size} that you have as withdrawn"
        entries={@news.restored}
      />
      if theirs.quiet_hours != state.own.quiet_hours {
        <label>
          <input type="checkbox" checked={edit @takes_hours}/>
          "Use their quiet hours, {words.hours(theirs.quiet_hours)}"
        </label>
      }
      if not @offered.is_empty() {
        <fieldset>
          <legend>"Their promises, to add to yours"</legend>
          for promised in @offered key promised {
            <Offer
              promised={promised}
              is_ticked={@ticked.has(promised)}
              on.change={tick(promised, value)}
            />
          }
        </fieldset>
      }
      <footer>
        <button type="button" on.click={on.close()}>"Cancel"</button>
        <button class="primary">"Merge"</button>
      </footer>
    </form>
  </dialog.Dialog>
}

view Offer(promised: Promise, is_ticked: Bool, on.change: Bool) {
  <label class="offer">
    <input type="checkbox" checked={is_ticked} on.change={on.change(checked)}/>
    <span>
      <b>{promise_words.terms(promised.goal, promised.cover)}</b>
      " · from the night of {locale.date(promised.first_night)}"
      if not promised.words.is_blank() { <q dir="auto">{promised.words}</q> }
    </span>
  </label>
}

// A long list scrolls by itself, so that the buttons stay in reach.
view Changes(title: Str, entries: List<Entry>, ...div) {
  if not entries.is_empty() {
    <div ...>
      <p>"{title}:"</p>
      <ul class="changes" aria-label={title} tabindex="0">
        for entry in entries {
          <li>
            <p>
              <b dir="auto">{entry.neighbor}</b>
              " · {words.day_and_times(entry.span())} · {words.what(entry)}"
            </p>
            if not entry.words.is_blank() { <blockquote dir="auto">{entry.words}</blockquote> }
          </li>
        }
      </ul>
    </div>
  }
}

fn describe(news: News) -> List<Text> {
  var lines = List<Text>()
  if news.added.is_empty() {
    lines.push("It has no new entries.")
  } else {
    names = locale.list(neighbors_in(news.added))
    lines.push("It has {news.added.size.with_noun("new entry", "new entries")}, by {names}.")
  }

  if news.altered > 0 {
    lines.push(
      "It has a different version of {news.altered.with_noun("entry", "entries")}. Yours will be kept."
    )
  }

  lines
}
