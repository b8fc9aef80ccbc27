// The question blocks, and who sees each one.
import icons { Icon }
import ../changes { BlockChange }
import ../current
import ../interview
import ../quote
import ../study { Block, QuestionKind, Usd }
import ../words
import ./name_field { NameField }
import ./number_fields { QuestionsField }

pub view Blocks() {
  live is_full = current.study.blocks.size == study.max_blocks

  <section id="blocks" class="panel">
    <hgroup>
      <h2>"What you’ll ask"</h2>
      <p>
        "Show a block to everyone, or pick the groups that see it. Nobody else spends time on it."
      </p>
    </hgroup>
    <ul aria-label="Question blocks" tabindex="-1">
      for position, block in current.study.blocks {
        <BlockRow block={block} cost={quote.block_cost(current.study, position)}/>
      }
      if current.study.blocks.is_empty() {
        <li class="muted">"There are no questions yet, so everyone gets the minimum reward."</li>
      }
    </ul>
    <div class="row screen-only">
      <button disabled={@is_full} on.click={add_block()}>
        <Icon name={icons.plus}/>"Add a block"
      </button>
      if @is_full {
        <small class="muted">"A quote can have up to {study.max_blocks} blocks."</small>
      }
    </div>
  </section>
}

fn add_block() {
  current.change(:add_block)
  if current.study.blocks.last() is some(added) { Window.focus("block-name-{added.id}") }
}

view BlockRow(block: Block, cost: Usd?) {
  fn change(part: BlockChange) { current.change(:block(block.id, part)) }
  fn type_in(part: BlockChange) { current.type_in(:block(block.id, part)) }

  <li>
    <div class="fields">
      <NameField
        id="block-name-{block.id}"
        aria-label="Name of block {block.id + 1}"
        placeholder={block.label()}
        maxlength="60"
        name={block.name}
        on.entry={type_in(:name(value))}
      />
      <QuestionsField
        label="Questions in {block.label()}"
        number={block.questions}
        on.entry={type_in(:questions(value))}
      />
      <select
        aria-label="Kind of question in {block.label()}"
        value={block.kind}
        on.change={change(:kind(value))}
      >
        for kind in QuestionKind.all {
          <option value={kind.name}>"{kind.label} ({kind.seconds} s)"</option>
        }
      </select>
      <p class="cost">
        <b>{words.length(interview.block_length(block))}</b>
        if cost is some(amount) { <small class="muted">"adds {words.money(amount)}"</small> }
      </p>
      <button
        class="ghost icon"
        aria-label="Remove {block.label()}"
        on.click={current.change(:remove_block(block.id))}
      >
        <Icon name={icons.x}/>
      </button>
    </div>
    <AudiencePicker block={block} on.pick={change(value)}/>
  </li>
}

view AudiencePicker(block: Block, on.pick: BlockChange) {
  live is_for_everyone = block.audience == :everyone

  <div class="audience" role="group" aria-label="Who sees {block.label()}">
    <button
      class="tone-general"
      aria-label="Everyone sees {block.label()}"
      aria-pressed={@is_for_everyone}
      on.click={on.pick(:show_to_everyone)}
    >
      "Everyone"
    </button>
    for segment in current.study.segments() key segment.slug() {
      label = current.study.label_of(segment)
      <button
        class="tone-{segment.slug()}"
        aria-label="Show {block.label()} to {label}"
        aria-pressed={not @is_for_everyone and interview.sees(segment, block)}
        on.click={on.pick(:toggle(segment))}
      >
        <span class="swatch"></span>
        {label}
      </button>
    }
    if quote.is_unseen(current.study, block) {
      <small class="warning">"Nobody sees this block, but you still pay to set it up."</small>
    }
  </div>
}
