import ../rules/survey { Survey }
import ../words

pub view Totals(survey: Survey) {
  unknown = survey.count(:unheard) + survey.count(:partly_heard)

  <dl class="stats totals">
    <div>
      <dt>"Noise in quiet hours"</dt>
      <dd>{words.duration(survey.noisy_minutes())}</dd>
      <dd>"on {survey.count(:disturbed).with_noun("night", "nights")}"</dd>
    </div>
    <div>
      <dt>"Episodes"</dt>
      <dd>"{survey.episodes.size}"</dd>
      <dd>"from {survey.reports().size.with_noun("report", "reports")}, at any hour"</dd>
    </div>
    <div>
      <dt>"Quiet nights"</dt>
      <dd>"{survey.count(:quiet)}"</dd>
      <dd>"with someone listening"</dd>
    </div>
    <div>
      <dt>"Unknown nights"</dt>
      <dd>"{unknown}"</dd>
      <dd>"never counted as quiet"</dd>
    </div>
  </dl>
}
