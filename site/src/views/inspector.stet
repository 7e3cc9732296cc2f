// The panel for changing whichever block is selected.
import icons { Icon }
import uploads
import ../choices
import ../rules/blocks { Group, Place, Rule }
import ../rules/edits { Edit, Entry, Relation }
import ../rules/minutes
import ../rules/plan { Plan }
import ../state
import ../transfer
import ./add_part { AddPart }
import ./entry { Field, PercentField }
import ./what_if { WhatIf }

pub view Inspector() {
  <section id="inspector" class="inspector panel" aria-label="Selected block" tabindex="-1">
    match choices.selected {
      :place(place) => <PartEditor key={(place.id, place.part)} place={place}/>
      :group(group) => <GroupEditor key={group.id} group={group}/>
    }
  </section>
}

// Says where the block is. The service itself isn't anywhere, and can't be removed.
view Heading(kind: Str, block: Int) {
  <header>
    <h2 class="eyebrow">{kind}</h2>
    if state.plan.group_around(block) is some(around) {
      <button class="link around" on.click={choices.select(around.id)}>
        "in {state.plan.name_of(:group(around))}"
      </button>
      <button
        class="ghost icon small"
        aria-label="Remove from here"
        data-tip="Remove from here"
        on.click={if state.change(:remove(block)) { choices.select(around.id) }}
      >
        <Icon name={icons.trash_2}/>
      </button>
    }
  </header>
}

view PartEditor(place: Place) {
  var relation = Relation.backup

  part = state.plan.part(place.part)
  places = state.plan.places_of(part.id).size

  <Heading kind="Part" block={place.id}/>
  <div class="name-and-uptime">
    <Field
      text={part.name}
      label="Part's name"
      problem_with={problem_with_part_name(state.plan, part.id, _)}
      on.enter={state.change(:rename_part(part.id, value))}
    />
    <PercentField
      current={part.uptime}
      label="Part's uptime"
      on.enter={state.change(:set_uptime(part.id, value))}
    />
  </div>
  <p class="note">
    "It's down {minutes.show(minutes.down_at(part.uptime))} a month"
    match places {
      1 => "."
      2 => ", in both of its places at once."
      else => ", in all {places} of its places at once."
    }
  </p>
  if state.outlook.finding(part.id) is some(finding) { <WhatIf finding={finding}/> }
  <div class="adding">
    <div class="segmented" role="group" aria-label="Add another part as">
      for choice in Relation.all {
        <button aria-pressed={choice == @relation} on.click={@relation = choice}>
          {choice.label}
        </button>
      }
    </div>
    <p class="note">{@relation.hint}</p>
    <AddPart button={@relation.button} edit_for={attachment(place.id, @relation, _)}/>
  </div>
}

view GroupEditor(group: Group) {
  live is_service = group.id == state.plan.service.id

  fn add_group() {
    id = edits.free_block_id(state.plan)
    if state.change(:add_group(group.id)) {
      choices.select(id)
      Window.focus("group-name")
    }
  }

  <Heading kind={if @is_service { "Service" } else { "Group" }} block={group.id}/>
  <Field
    id="group-name"
    text={group.name}
    label="Group's name"
    placeholder="Name (optional)"
    problem_with={problem_with_group_name(state.plan, group.id, _)}
    on.enter={state.change(:rename_group(group.id, value))}
  />
  <RulePicker group={group} on.pick={state.change(:set_rule(group.id, value))}/>
  <div class="adding">
    <p class="note">"To share a part, pick one that's in the plan already."</p>
    <AddPart button="Add a part" edit_for={addition(group.id, _)}/>
    <div class="whole-groups">
      <button on.click={add_group()}>"Add a group"</button>
      <uploads.FileButton
        accept=".json"
        multiple={false}
        on.files={for file in value { transfer.add_file(file, group.id) }}
      >
        "Add from a file"
      </uploads.FileButton>
    </div>
  </div>
}

view RulePicker(group: Group, on.pick: Rule) {
  <div class="rule">
    <span class="note">"Must work"</span>
    <div class="segmented" role="group" aria-label="How many must work">
      <button aria-pressed={group.rule == :all} on.click={on.pick(:all)}>"All"</button>
      <button aria-pressed={group.rule == :one} on.click={on.pick(:one)}>"One"</button>
      <button
        aria-pressed={group.rule is :at_least(_)}
        on.click={if group.rule is not :at_least(_) { on.pick(:at_least(2)) }}
      >
        "At least"
      </button>
    </div>
    if group.rule is :at_least(count) {
      <select
        aria-label="Number that must work"
        value={count}
        on.change={on.pick(:at_least(value))}
      >
        for choice in 1..=max(count, group.members.size) {
          <option value="{choice}">"{choice}"</option>
        }
      </select>
    }
  </div>
}

fn attachment(place: Int, relation: Relation, entry: Entry) -> Edit {
  :attach(place, relation, entry)
}

fn addition(group: Int, entry: Entry) -> Edit { :add_part(group, entry) }

fn problem_with_part_name(within: Plan, part: Int, name: Text) -> Text? {
  state.problem_with(within, :rename_part(part, name))
}

fn problem_with_group_name(within: Plan, group: Int, name: Text) -> Text? {
  state.problem_with(within, :rename_group(group, name))
}
