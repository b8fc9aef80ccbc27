// Lets the analyst try a lower target for the bottleneck, before she changes the quote.
import ../current
import ../quote { Quote }
import ../relaxing { Lever, WhatIf }
import ../screening
import ../study { Headcount, Study }
import ../words
import ./empty_warnings { MoveWarning }
import ./price_curve { PriceCurve }

pub view TradeOff() {
  if current.lever is some(lever) and current.priced is some(priced) {
    <section id="trade-off" class="panel screen-only tone-{lever.group.id}">
      <hgroup>
        <h2>"What if you asked for fewer {words.names(current.bottlenecks)}?"</h2>
        <p>
          "The pool shrinks until the target for {lever.group.label()} is down to "
          "{lever.suggested.with_commas()}."
          if current.bottlenecks.size > 1 { " Groups that tie have to come down together." }
        </p>
      </hgroup>
      <Explorer
        key="{lever.group.id} {lever.group.lowest_target()} {lever.group.target} {lever.suggested}"
        lever={lever}
        priced={priced}
      />
    </section>
  }
}

view Explorer(lever: Lever, priced: Quote) {
  var target: Headcount = lever.suggested
  live tried = relaxing.what_if(current.study, lever, @target)

  if @tried is some(tried) {
    <div class="explorer">
      <div class="chart">
        <PriceCurve lever={lever} target={@target} total={tried.quote.total}/>
        <input
          type="range"
          aria-label="Target to try"
          min={lever.group.lowest_target()}
          max={lever.group.target}
          value={edit @target}
        />
        <div class="axis">
          <span>
            "{lever.group.lowest_target().with_commas()}"
            if lever.group.least_target is not none { " at least" }
          </span>
          <b>"Trying a target of {@target.with_commas()}"</b>
          <span>"{lever.group.target.with_commas()} now"</span>
        </div>
      </div>
      <div class="outcome">
        <Outcome lever={lever} target={@target} before={priced} tried={tried}/>
        <MoveWarning offered={tried.study}/>
        <button disabled={@target == lever.group.target} on.click={current.relax(@target)}>
          "Use this target"
        </button>
      </div>
    </div>
  }
}

view Outcome(lever: Lever, target: Headcount, before: Quote, tried: WhatIf) {
  live next = screening.bottlenecks(tried.study)

  <div>
    <span class="eyebrow">
      if tried.saving < 0 { "It would add" } else { "It would save" }
    </span>
    <output id="saving">{words.money(tried.saving.abs())}</output>
    <small id="lowered" class="muted">
      if target == lever.group.target {
        "No target changes"
      } else {
        "{words.cuts(current.study, tried.study)}"
      }
    </small>
  </div>
  <dl>
    <dt>"Screened"</dt>
    <dd>"{before.screened.with_commas()} → {tried.quote.screened.with_commas()}"</dd>
    <dt>
      if current.bottlenecks.size == 1 { "Their margin of error" } else { "Widest margin of error" }
    </dt>
    <dd>"{widest_margin(current.study)} → {widest_margin(tried.study)}"</dd>
    <dt>"Bottleneck"</dt>
    <dd>
      if @next.is_empty() { "None" } else { "{words.names(@next)}" }
    </dd>
  </dl>
}

// The margin that the smallest of the present bottlenecks has in this study.
fn widest_margin(study: Study) -> Text {
  affected = study.groups.filter(group => current.bottlenecks.any(other => other.id == group.id))
  smallest = affected.min_by(group => group.target) else panic("there's a bottleneck to relax")
  words.margin(smallest.target)
}
