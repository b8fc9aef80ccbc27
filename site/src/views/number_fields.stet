// Fields for numbers, which change the quote as they're typed in.
import widgets/toasts
import ../current
import ../entry
import ../study { Budget, Frequency, Headcount, QuestionCount, Rate }

pub view HeadcountField(label: Str, number: Headcount, on.entry: Headcount) {
  <NumberField
    label={label}
    text={number.with_commas()}
    parse={entry.headcount}
    hint="Enter a whole number from 1 to {study.max_responses.with_commas()}."
    on.entry={on.entry(value)}
  />
}

pub view LeastTargetField(label: Str, number: Headcount?, on.entry: Headcount?) {
  <NumberField
    label={label}
    text={number?.with_commas() else ""}
    parse={entry.least_target}
    hint="Enter a whole number from 1 to {study.max_responses.with_commas()}, or leave it blank."
    on.entry={on.entry(value)}
  />
}

pub view FrequencyField(label: Str, number: Frequency, on.entry: Frequency) {
  <NumberField
    label={label}
    text={number.text().without_trailing_zeros()}
    suffix="%"
    parse={entry.frequency}
    hint="Enter a percentage from 0 to 100, with up to two decimals."
    on.entry={on.entry(value)}
  />
}

pub view QuestionsField(label: Str, number: QuestionCount, on.entry: QuestionCount) {
  <NumberField
    label={label}
    text="{number}"
    suffix={if number == 1 { " question" } else { " questions" }}
    parse={entry.questions}
    hint="Enter a whole number from 1 to {study.max_questions}."
    on.entry={on.entry(value)}
  />
}

pub view RateField(label: Str, number: Rate, on.entry: Rate) {
  <NumberField
    label={label}
    text={number.text()}
    prefix="$"
    parse={entry.rate}
    hint="Enter dollars and cents, from 0 to {study.max_rate.with_commas()}."
    on.entry={on.entry(value)}
  />
}

pub view BudgetField(label: Str, number: Budget?, on.entry: Budget?) {
  <NumberField
    label={label}
    text={number?.text().with_commas() else ""}
    prefix="$"
    parse={entry.budget}
    hint="Enter dollars and cents, from 0.01 to {study.max_budget.with_commas()}, or leave it blank."
    on.entry={on.entry(value)}
  />
}

// While the entry can't be read, the number goes back to what it was before the typing began.
// Otherwise "2000000" would leave 20,000 behind, as the last part of it that was in range.
view NumberField<T: Owned + Copy>(
  label: Str,
  text: Str,
  parse: fn(Str) -> T?,
  hint: Str,
  prefix: Str = "",
  suffix: Str = "",
  on.entry: T,
) {
  var last_entered: Text? = none
  var original = ""

  // Undo or another tab can end the typing, and the field then has to show what the quote uses.
  live typed = if current.is_typing { @last_entered } else { none }
  live is_wrong = @typed is some(entered) and not entered.is_blank() and parse(entered) is none

  fn enter(entered: Str) {
    if @typed is none { @original = text }
    @last_entered = entered
    if parse(entered) is some(number) {
      on.entry(number)
    } else if parse(@original) is some(number) {
      on.entry(number)
    }
  }

  fn finish() {
    if @typed is some(entered) and parse(entered) is none {
      kept = if @original.is_empty() { "blank" } else { "{prefix}{@original}{suffix}" }
      toasts.show("{label} is still {kept}. {hint}", kind: :warning)
    }

    @last_entered = none
  }

  <span class="field">
    <span class="input">
      if not prefix.is_empty() { <span>{prefix}</span> }
      <input
        inputmode="decimal"
        autocomplete="off"
        aria-label={label}
        aria-invalid={@is_wrong}
        value={@typed else text}
        on.input={enter(value)}
        on.keydown.enter={finish()}
        on.blur={finish()}
      />
      if not suffix.is_empty() { <span>{suffix}</span> }
    </span>
    if @is_wrong { <small class="hint" role="alert">{hint}</small> }
  </span>
}
