// A chart of the total at each target, from the lowest on the left to the present one on the right.
import ../current
import ../relaxing { Lever }
import ../study { Headcount, Usd }
import ../words

type Sample { target: Int, total: Usd, without_screening: Usd }

pub view PriceCurve(lever: Lever, target: Headcount, total: Usd) {
  live samples = lever.sample_targets().filter_map(tried => {
    priced = (try relaxing.what_if(current.study, lever, tried)).quote
    some(Sample {
      target: tried,
      total: priced.total,
      without_screening: priced.total - priced.screening,
    })
  })

  live lowest = lever.group.lowest_target()
  live highest_cents = max(1, @samples.map(sample => sample.total.units).max() else 1)

  // Both are percentages of the chart, whose top has room for the marker's label.
  fn x(at: Int) -> F64 {
    100.0 * F64(at - @lowest) / F64(lever.group.target - @lowest)
  }

  fn y(price: Usd) -> F64 { 100.0 - 80.0 * F64(price.units) / F64(@highest_cents) }
  fn point(at: Int, price: Usd) -> Text { "{x(at).to_fixed(1)},{y(price).to_fixed(1)}" }

  live totals = @samples.map(it => point(it.target, it.total)).join(" ")
  live others = @samples.map(it => point(it.target, it.without_screening)).join(" ")

  <p class="legend">
    <span><span class="swatch screening"></span>"Screening"</span>
    <span><span class="swatch others"></span>"Rewards and setup"</span>
  </p>
  <div class="curve">
    <svg
      viewBox="0 0 100 100"
      preserveAspectRatio="none"
      role="img"
      aria-label="The total at each target"
    >
      <polygon class="screening" points="0,100 {@totals} 100,100"/>
      <polygon class="others" points="0,100 {@others} 100,100"/>
      <polyline points={@totals}/>
      <line x1={x(target)} x2={x(target)} y1={y(total)} y2="100"/>
    </svg>
    <span class="marker" style.left="{x(target)}%" style.top="{y(total)}%">
      <b style.translate="{-x(target)}% 0">{words.money(total)}</b>
    </span>
  </div>
}
