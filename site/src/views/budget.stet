// What the analyst can spend, and the least that she'd accept for it.
import ../current
import ../study { Group }
import ../words
import ./fit { Fit }
import ./number_fields { BudgetField, LeastTargetField }

pub view BudgetPanel() {
  live has_budget = current.study.budget is not none
  live has_least_target = current.study.groups.any(group => group.least_target is not none)

  // Whatever is blank stays off the paper.
  <section id="budget" class="panel" class.screen-only={not @has_budget and not @has_least_target}>
    <hgroup>
      <h2>"What you can spend"</h2>
      <p class="screen-only">"Enter a budget to see what’s left, or which targets it would buy."</p>
    </hgroup>
    <div class="amount" class.screen-only={not @has_budget}>
      <label>
        "Budget"
        <BudgetField
          label="Budget"
          number={current.study.budget}
          on.entry={current.type_in(:budget(value))}
        />
      </label>
      <Standing/>
    </div>
    if not current.study.groups.is_empty() {
      <div class.screen-only={not @has_least_target}>
        <h3 class="eyebrow">"Least targets"</h3>
        <small class="muted">
          "The fewest responses that you’d accept. No fit, suggestion or slider goes below them."
        </small>
        <div class="least-targets">
          for group in current.study.groups { <LeastTarget group={group}/> }
        </div>
      </div>
    }
    <Fit/>
  </section>
}

// What's left or over. It's beside the budget's field, and also below the total.
pub view Standing(children: view() = view() {}) {
  if current.standing is some(balance) and current.reserve is some(reserve) {
    said = words.standing(balance, reserve)
    <p class="standing">
      {said.before}
      <b class={if balance.is_over() { "danger" } else { "success" }}>
        {said.stress}
      </b>
      "{said.after} "
      children()
    </p>
  }
}

view LeastTarget(group: Group) {
  <label class="tone-{group.id}" class.screen-only={group.least_target is none}>
    <span class="who">
      <span><span class="swatch"></span>{group.label()}</span>
      <small>
        if group.is_held() {
          "Held at {group.target.with_commas()}"
        } else {
          "Target: {group.target.with_commas()}"
        }
      </small>
    </span>
    <LeastTargetField
      label="Least target for {group.label()}"
      number={group.least_target}
      on.entry={current.type_in(:group(group.id, :least_target(value)))}
    />
  </label>
}
