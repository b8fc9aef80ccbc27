// The part of the quote that names the bottleneck, and says what relaxing it would save.
import ../current
import ../lowering
import ../relaxing { Suggestion }
import ../words
import ./empty_warnings { MoveWarning }

pub view Bottleneck() {
  live held = lowering.held_bottlenecks(current.study)

  if current.bottlenecks.first() is some(first) {
    <div id="bottleneck" class="callout tone-{first.id}">
      <span class="eyebrow">
        if current.bottlenecks.size == 1 { "The bottleneck" } else { "Tied as the bottleneck" }
      </span>
      <h3>{words.names(current.bottlenecks)}</h3>
      if current.suggestion is some(suggestion) {
        <Offer suggestion={suggestion}/>
      } else if not @held.is_empty() {
        <p>{words.no_suggestion(@held)}</p>
        <a class="screen-only" href="#budget">"Change the least targets"</a>
      } else {
        <p>
          "It takes this many people to find even one, so no lower target would shrink the pool."
        </p>
      }
    </div>
  } else {
    <div id="bottleneck" class="callout tone-general">
      <h3>"No bottleneck"</h3>
      <p>"Everyone who is screened can take the survey, so no target adds to the pool."</p>
    </div>
  }
}

view Offer(suggestion: Suggestion) {
  live said = words.suggestion(current.study, suggestion)

  <p>{@said.before} <strong>{@said.stress}</strong> {@said.after}</p>
  <MoveWarning offered={suggestion.outcome.study}/>
  <div class="row screen-only">
    // The second click of a double click would take the next suggestion, unread.
    <button
      class="primary"
      on.click={if event.click_count < 2 { current.relax(suggestion.lever.suggested) }}
    >
      "Relax the bottleneck"
    </button>
    <a href="#trade-off">"Try other targets"</a>
  </div>
}
