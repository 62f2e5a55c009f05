// Times a noise while it's going on, since nobody wants to fill in a form at three in the morning.
// It's saved, so the report can wait until breakfast.
import icons { Icon }
import json { Json }
import locale
import storage
import ../rules/clock
import ../rules/timeline { Span }
import ../state
import ../words

// It keeps the moment at which it began, since the wall clock can jump while it runs. Earlier
// versions saved the wall clock's minute, as `running`.
type Timing = idle | started(Moment) | running(Int) | stopped(Span)
Timing is Json

live timing = storage.slot("stopwatch", Timing.idle, area: :unsent)

// Another tab may have gone on to time something else, which has to stay.
pub fn mark_written_up(span: Span) {
  @timing.change(timing => if timing == :stopped(span) { timing = :idle })
}

pub view StartButton() {
  <button disabled={@timing.value != :idle} on.click={@timing.set(:started(Clock.now()))}>
    <Icon name={icons.timer}/>"Time it now"
  </button>
}

pub view Stopwatch(on.write_up: Span) {
  match @timing.value {
    :idle => {}
    :started(began) => <Running began={began}/>
    :running(minute) => <Running began={moment_of(minute)}/>
    :stopped(span) => {
      length = words.duration(span.minutes())
      <Notice text="You timed {length} of noise from {words.time(span.start)}. It isn't in the diary yet.">
        <button class="primary" on.click={on.write_up(span)}>"Write it up"</button>
      </Notice>
    }
  }
}

view Running(began: Moment) {
  live start = state.wall_minute(began)

  fn stop() {
    _ = state.read_clock()

    // A bang takes a minute.
    @timing.set(:stopped(Span { start: @start, end: @start + max(1, minutes_since(began)) }))
  }

  <Notice text="Timing a noise since {words.time(@start)}, {words.duration(minutes_since(began))} so far.">
    <button class="primary" on.click={stop()}>"It has stopped"</button>
  </Notice>
}

// `state.moment` can be a little behind the moment at which a timing began.
fn minutes_since(began: Moment) -> Int {
  max(0, state.moment.seconds().floor_div(60) - began.seconds().floor_div(60))
}

fn moment_of(minute: Int) -> Moment {
  locale.moment_at(clock.date_of(minute), clock.time_of(minute))
    else panic("a browser knows its own time zone")
}

view Notice(text: Str, children: view()) {
  <div class="stopwatch screen-only">
    <Icon name={icons.timer}/>
    <span>{text}</span>
    children()
    <button class="ghost" on.click={@timing.set(:idle)}>"Discard"</button>
  </div>
}
