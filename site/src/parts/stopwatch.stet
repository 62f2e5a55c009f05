// Times a noise while it's going on, since nobody wants to fill in a form at three in the morning.
// It's saved, so the report can wait until breakfast.
import icons { Icon }
import json { Json }
import storage
import ../rules/timeline { Span }
import ../state
import ../words

type Timing = idle | running(Int) | stopped(Span)
Timing is Json

live timing = storage.slot("stopwatch", Timing.idle, area: :unsent)

pub fn reset() { @timing.set(:idle) }

pub view StartButton() {
  <button disabled={@timing.value != :idle} on.click={@timing.set(:running(state.read_clock()))}>
    <Icon name={icons.timer}/>"Time it now"
  </button>
}

pub view Stopwatch(on.write_up: Span) {
  fn stop(start: Int) {
    @timing.set(:stopped(Span { start, end: max(state.read_clock(), start + 1) }))
  }

  match @timing.value {
    :idle => {}
    :running(
      start
    ) => <Notice text="Timing a noise since {words.time(start)}, {words.duration(max(0, state.now - start))} so far.">
      <button class="primary" on.click={stop(start)}>"It has stopped"</button>
    </Notice>
    :stopped(
      span
    ) => <Notice text="You timed a noise from {words.times(span)}. It isn't in the diary yet.">
      <button class="primary" on.click={on.write_up(span)}>"Write it up"</button>
    </Notice>
  }
}

view Notice(text: Str, children: view()) {
  <div class="stopwatch screen-only">
    <Icon name={icons.timer}/>
    <span>{text}</span>
    children()
    <button class="ghost" on.click={reset()}>"Discard"</button>
  </div>
}
