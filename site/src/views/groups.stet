// The groups, each with a bar for how far into the pool the search for it goes.
import icons { Icon }
import ../current
import ../screening
import ../study { Group }
import ../words
import ./name_field { NameField }
import ./number_fields { FrequencyField, HeadcountField }

pub view Groups() {
  live is_full = current.study.groups.size == study.max_groups

  <div class="groups">
    <div class="fields headings" aria-hidden="true">
      <span class="eyebrow">"Who you need"</span>
      <span class="eyebrow">"Responses"</span>
      <span class="eyebrow">"Frequency"</span>
      <span class="eyebrow">"Need to screen"</span>
    </div>
    <ul aria-label="Groups" tabindex="-1">
      <WholeSample/>
      for group in current.study.groups { <GroupRow group={group}/> }
    </ul>
    if screening.must_overlap(current.study) {
      <p id="overlap" class="alert warning">{words.overlap("These frequencies")}</p>
    }
    <div class="row screen-only">
      <button disabled={@is_full} on.click={add_group()}>
        <Icon name={icons.plus}/>"Add a group"
      </button>
      if @is_full {
        <small class="muted">"A quote can have up to {study.max_groups} groups."</small>
      }
    </div>
  </div>
}

fn add_group() {
  current.change(:add_group)
  if current.study.groups.last() is some(added) { Window.focus("group-name-{added.id}") }
}

view WholeSample() {
  live responses = current.study.responses
  live unreserved = current.study.unreserved()

  <li class="tone-general">
    <div class="fields">
      <div class="name">
        <span class="swatch"></span>
        <div class="whole">
          <b>"Whole sample"</b>
          <small id="general" class={if @unreserved < 0 { "danger" } else { "muted" }}>
            if @unreserved < 0 {
              "{(-@unreserved).with_commas()} short of the groups’ targets"
            } else {
              "{current.study.reserved().with_commas()} from groups, {@unreserved.with_commas()} from anyone"
            }
          </small>
        </div>
      </div>
      <HeadcountField
        label="Total responses"
        number={@responses}
        on.entry={current.type_in(:responses(value))}
      />
      <p class="need"><b>{words.people(@responses)}</b></p>
    </div>
    <Bar people={@responses}/>
  </li>
}

view GroupRow(group: Group) {
  live need = screening.people_to_fill(group)

  <li class="tone-{group.id}">
    <div class="fields">
      <div class="name">
        <span class="swatch"></span>
        <NameField
          id="group-name-{group.id}"
          aria-label="Name of group {group.id + 1}"
          placeholder={group.label()}
          maxlength="60"
          name={group.name}
          on.entry={current.type_in(:group(group.id, :name(value)))}
        />
        if current.bottlenecks.has(group) { <span class="badge primary">"Bottleneck"</span> }
      </div>
      <HeadcountField
        label="Target for {group.label()}"
        number={group.target}
        on.entry={current.type_in(:group(group.id, :target(value)))}
      />
      <FrequencyField
        label="Frequency of {group.label()}"
        number={group.frequency}
        on.entry={current.type_in(:group(group.id, :frequency(value)))}
      />
      <p class="need">
        if @need is some(people) {
          <b>{words.people(people)}</b>
        } else {
          <b class="danger">"Impossible to fill"</b>
        }
        <small class="muted">"{words.odds(group.frequency)} qualifies"</small>
      </p>
      <button
        class="ghost icon"
        aria-label="Remove {group.label()}"
        on.click={current.change(:remove_group(group.id))}
      >
        <Icon name={icons.x}/>
      </button>
    </div>
    <Bar people={@need}/>
  </li>
}

// A search that never ends gets a broken bar, which runs off the edge.
view Bar(people: Int?) {
  live pool = screening.pool_for_the_possible(current.study)

  <div class="track" aria-hidden="true">
    <div
      class="bar"
      class.endless={people is none}
      style.width="{100.0 * F64(people else @pool) / F64(@pool)}%"
    ></div>
  </div>
}
