// Draws a night as a strip, from noon on the left to noon on the right.
import ../rules/clock { Hours }
import ../rules/nights { Night }
import ../rules/timeline { Span }

fn percent(minutes: Int) -> F64 { F64(minutes * 100) / F64(clock.minutes_a_day) }

pub view Track(night: Night, quiet_hours: Hours) {
  whole = clock.whole_night(night.number)
  quiet = quiet_hours.on(night.number)

  <span class="track">
    for span in night.record.listening.spans key span.start {
      <Bar span={span} whole={whole} class="is-listening"/>
    }
    for span in night.record.noise.spans key span.start {
      <Bar span={span} whole={whole} class="is-daytime-noise"/>
    }
    for span in night.record.noise.within(quiet).spans key span.start {
      <Bar span={span} whole={whole} class="is-noise"/>
    }
    <Bar span={quiet} whole={whole} class="quiet-hours"/>
  </span>
}

view Bar(span: Span, whole: Span, ...i) {
  <i
    style.left="{percent(span.start - whole.start).round_to(2)}%"
    style.width="{percent(span.minutes()).round_to(2)}%"
    ...
  ></i>
}

pub view Axis() {
  <span class="axis" aria-hidden="true">
    for i, label in ["Noon", "6 PM", "Midnight", "6 AM", "Noon"] key i {
      <span style.left="{i * 25}%">{label}</span>
    }
  </span>
}

pub view Legend() {
  <ul class="legend">
    <li><span class="swatch is-noise"></span>"Noise in quiet hours"</li>
    <li><span class="swatch is-daytime-noise"></span>"Noise at other times"</li>
    <li><span class="swatch is-listening"></span>"Someone listening"</li>
    <li><span class="swatch is-unheard"></span>"Nobody listening"</li>
  </ul>
}
