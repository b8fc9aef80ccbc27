// Each segment's interview, block by block, with its length and reward.
import extra/data_table
import ../current
import ../interview
import ../quote
import ../study { Segment }
import ../words

pub view Interviews() {
  live columns = [
    data_table.column("who", "Who", cell_class: "wrap", has_data: false),
    data_table.column("blocks", "Blocks they see", cell_class: "timeline-column", has_data: false),
    data_table.column("seconds", "Length"),
    data_table.column("reward", "Reward"),
  ]
  live lines = quote.reward_lines(current.study)
  live longest = @lines.map(line => Int(line.seconds)).max() else 0
  live table = data_table.table(@lines, line => line.segment.slug(), @columns)

  <section id="interviews" class="panel">
    <hgroup>
      <h2>"How long it takes them"</h2>
      <p>"Gray blocks are for everyone. Colored ones are what make a group’s interview longer."</p>
    </hgroup>
    <data_table.Table table={@table} label="Interviews" cards={false} class="ledger">
      view cell(line, field) {
        match field {
          "who" => {
            <span class="swatch tone-{line.segment.slug()}"></span>
            <b>{current.study.label_of(line.segment)}</b>
          }
          "blocks" => <Timeline segment={line.segment} longest={@longest}/>
          "seconds" => "{words.length(line.seconds)}"
          else => "{words.money(line.reward)}"
        }
      }
    </data_table.Table>
  </section>
}

view Timeline(segment: Segment, longest: Int) {
  <div class="timeline tone-{segment.slug()}">
    for block in current.study.blocks {
      if not interview.sees(segment, block) { continue }
      seconds = interview.block_length(block)
      <span
        class.shared={block.audience == :everyone}
        style.width="{100.0 * F64(seconds) / F64(longest)}%"
        data-tip="{block.label()}: {words.length(seconds)}"
      >
        {block.label()}
      </span>
    }
  </div>
}
