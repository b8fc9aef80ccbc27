// Why a study has no price, with a way out of each reason.
import ../current
import ../quote
import ../study { Headcount }

pub view Obstacles() {
  live reserved = current.study.reserved()

  for group in quote.impossible_groups(current.study) {
    <div class="callout obstacle" role="alert">
      <h3>"{group.label()}: impossible to fill"</h3>
      <p>
        "At a frequency of 0%, nobody qualifies, however many you screen. "
        "Raise the frequency, or remove the group, to get a price."
      </p>
      <button on.click={current.change(:remove_group(group.id))}>"Remove this group"</button>
    </div>
  }
  if current.study.unreserved() < 0 {
    <div class="callout obstacle" role="alert">
      <h3>"The targets don’t fit"</h3>
      <p>
        "The groups’ targets add up to {@reserved.with_commas()}, but the whole sample is "
        "{current.study.responses.with_commas()}. Lower a target, or ask for more responses."
      </p>
      if Headcount.of(@reserved) is some(enough) {
        <button on.click={current.change(:responses(enough))}>
          "Ask for {enough.with_commas()} responses"
        </button>
      }
    </div>
  }
}
