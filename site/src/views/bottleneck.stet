// The part of the quote that names the bottleneck, and says what relaxing it would save.
import ../current
import ../relaxing { WhatIf }
import ../study { Headcount }
import ../words
import ./empty_warnings { MoveWarning }

pub view Bottleneck() {
  live held = relaxing.held_bottlenecks(current.study)

  if current.bottlenecks.first() is some(first) {
    <div id="bottleneck" class="callout tone-{first.id}">
      <span class="eyebrow">
        if current.bottlenecks.size == 1 { "The bottleneck" } else { "Tied as the bottleneck" }
      </span>
      <h3>{words.names(current.bottlenecks)}</h3>
      if current.lever is some(lever) and current.suggestion is some(suggestion) {
        <Suggestion target={lever.suggested} suggestion={suggestion}/>
      } else if not @held.is_empty() {
        <p>{words.held(@held)}</p>
        <a class="screen-only" href="#budget">"Change the least targets"</a>
      } else {
        <p>
          "It takes this many people to find even one, so no lower target would shrink the pool."
        </p>
      }
    </div>
  } else {
    <div id="bottleneck" class="callout tone-general">
      <h3>"No bottleneck"</h3>
      <p>"Everyone who is screened can take the survey, so no target adds to the pool."</p>
    </div>
  }
}

view Suggestion(target: Headcount, suggestion: WhatIf) {
  <p>
    "Relaxing {words.lowered_targets(current.study, suggestion.study)} would cut the pool to "
    "{suggestion.quote.screened.with_commas()} and "
    <strong>{words.saving(suggestion.saving)}</strong>
    "."
  </p>
  <MoveWarning offered={suggestion.study}/>
  <div class="row screen-only">
    // The second click of a double click would take the next suggestion, unread.
    <button class="primary" on.click={if event.click_count < 2 { current.relax(target) }}>
      "Relax the bottleneck"
    </button>
    <a href="#trade-off">"Try other targets"</a>
  </div>
}
