// The unit prices behind the quote.
import ../current
import ../study { Rate, Rates }
import ./number_fields { RateField }

pub view RateCard() {
  live rates = current.study.rates

  <section id="rates" class="panel">
    <hgroup>
      <h2>"What you pay"</h2>
      <p>"The rates start as examples. Put in your panel’s own."</p>
    </hgroup>
    <div class="rates">
      <Price
        label="Screening"
        unit="for each person approached"
        rate={@rates.screening}
        on.entry={current.type_in(:rates(Rates { ..@rates, screening: value }))}
      />
      <Price
        label="Hourly reward"
        unit="for a respondent’s time"
        rate={@rates.hourly_reward}
        on.entry={current.type_in(:rates(Rates { ..@rates, hourly_reward: value }))}
      />
      <Price
        label="Minimum reward"
        unit="for even a short interview"
        rate={@rates.minimum_reward}
        on.entry={current.type_in(:rates(Rates { ..@rates, minimum_reward: value }))}
      />
      <Price
        label="Question setup"
        unit="once for each question"
        rate={@rates.setup}
        on.entry={current.type_in(:rates(Rates { ..@rates, setup: value }))}
      />
    </div>
  </section>
}

view Price(label: Str, unit: Str, rate: Rate, on.entry: Rate) {
  <label>
    {label}
    <RateField label={label} number={rate} on.entry={on.entry(value)}/>
    <small>{unit}</small>
  </label>
}
