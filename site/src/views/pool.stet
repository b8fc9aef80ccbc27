// The headline, the picture of everyone who is screened, and the note on what one pool saves.
import ../crowd
import ../current
import ../quote
import ../screening
import ../words

const max_columns = 80
const width = 800.0
const height = 100.0

pub view Headline() {
  live impossible = quote.impossible_groups(current.study)
  live extra = screening.screened_for_bottlenecks_alone(current.study)

  <hgroup id="headline">
    if current.priced is some(priced) {
      <h2>
        "To hear from {words.people(current.study.responses)}, you’ll screen "
        <em>{priced.screened.with_commas()}</em> "."
      </h2>
      if current.bottlenecks.is_empty() {
        <p>"Nobody is turned away. Add a rare group, and watch the pool grow."</p>
      } else {
        <p>
          "You’ll screen the last {words.people(@extra)} only to find "
          <b>{words.names(current.bottlenecks)}</b>
          ", at a cost of {words.money(current.study.rates.screening * @extra)}."
        </p>
      }
    } else if @impossible.is_empty() {
      <h2>"The groups outnumber the whole sample."</h2>
      <p>"Lower a target, or ask for more responses."</p>
    } else {
      <h2>"This survey is " <em>"impossible to fill"</em> "."</h2>
      <p>
        "No amount of screening will find "
        <b>{words.names(@impossible)}</b>
        " at a frequency of 0%."
      </p>
    }
  </hgroup>
}

pub view CrowdPicture() {
  live picture = crowd.of(current.study)
  live rows = @picture.dots.size.ceil_div(max_columns)
  live columns = @picture.dots.size.ceil_div(@rows)

  <figure class.unpriced={current.priced is none}>
    <svg id="crowd" viewBox="0 0 {width} {height}" role="img" aria-label="The screening pool">
      <BottleneckStretch/>
      for i, dot in @picture.dots key i {
        <circle
          class="tone-{dot?.slug() else "none"}"
          cx={(F64(i / @rows) + 0.5) * width / F64(@columns)}
          cy={(F64(i % @rows) + 0.5) * height / F64(@rows)}
          r={if dot is none { 2.2 } else { 4.3 }}
        />
      }
    </svg>
    <figcaption>
      "Each dot is {words.people(@picture.people_per_dot)}, screened from left to right. "
      "Colored dots take the survey, and faint ones are turned away."
    </figcaption>
  </figure>
}

// Shades the people who are screened only for the bottleneck.
view BottleneckStretch() {
  if current.priced is some(priced) and current.bottlenecks.first() is some(first) {
    extra = screening.screened_for_bottlenecks_alone(current.study)
    stretch = width * F64(extra) / F64(priced.screened)
    <rect class="tone-{first.id}" x={width - stretch} width={stretch} height={height} rx="5"/>
  }
}

pub view OnePoolNote() {
  live separately = screening.separate_searches(current.study)

  <p id="one-pool">
    "Everyone is screened once, for all the groups at the same time."
    if current.priced is some(priced) and @separately > priced.screened {
      extra_cost = current.study.rates.screening * (@separately - priced.screened)
      " Separate searches would take {words.people(@separately)}, and {words.money(extra_cost)} more."
    }
  </p>
}
