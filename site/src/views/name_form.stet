// The dialog in which a name is respelled, and a vague one's members are chosen.
import text_search
import widgets/combobox
import widgets/dialog
import ../rules/groups { Ruling }
import ../rules/names { Name }
import ../sites
import ./unsaved { Unsaved }

const most_offered = 8

fn members_of(group: Name) -> List<Text> {
  sites.results.catalog.members_of(group, sites.open.rulings)
}

// Only what she changed becomes a ruling, so the spelling still decides for names that come later.
fn rulings_for(group: Name, before: [Text], after: [Text]) -> List<Ruling> {
  changed = after.filter(it => not before.has(it)) + before.filter(it => not after.has(it))
  changed.filter_map(label => {
    Name.read(label).map(member => Ruling { member, group: group.key, is_member: after.has(label) })
  })
}

// Another recorded name that this new spelling would be the same as.
fn twin_of(name: Name, written: Str) -> Text? {
  respelled = try Name.read(written)
  if respelled == name { none } else { sites.results.catalog.labels.get(respelled) }
}

pub view NameForm(name: Name, label: Str, on.close) {
  var written = Text(label)
  var first_members = members_of(name)
  var members = members_of(name)
  live twin = twin_of(name, @written)

  fn save() {
    rulings = rulings_for(name, @first_members, @members)
    respelled = copy @written
    spellings = sites.results.catalog.spellings_of(name)
    sites.change(sites.open_id, site => {
      for ruling in rulings { site.rule(ruling) }
      site.save_name(name, respelled, label, spellings)
    }) catch _ {
      panic("the button is disabled until the text is a name")
    }

    on.close()
  }

  <dialog.Dialog aria-label="Edit {label}" on.close={on.close()}>
    <form on.submit={save()}>
      <h2>"Edit {label}"</h2>
      <label>"Name" <input value={edit @written}/></label>
      <p class="muted" role="status">
        if Name.read(@written) is none {
          "Write the name of a species or a group."
        } else if @twin is some(other) {
          "This merges its records with those of {other}, and can't be undone."
        } else {
          "A change is made on every visit that recorded it."
        }
      </p>
      if name.is_vague { <Members group={label} members={edit @members}/> }
      <footer>
        <button type="button" on.click={on.close()}>"Cancel"</button>
        <button class="primary" disabled={Name.read(@written) is none}>
          if @twin is none { "Save" } else { "Merge" }
        </button>
      </footer>
    </form>
  </dialog.Dialog>
  if @written != label or @members != @first_members { <Unsaved/> }
}

fn option(name: Text) -> combobox.Option { combobox.Option { value: name, label: name } }

view Members(group: Str, edit members: List<Text>) {
  var search = ""
  live offered = sites.results.catalog.labels.values()
    .filter(
      other => other != group and not @members.has(other) and text_search.contains(other, @search)
    )
    .sorted()

  <div class="stack" style.gap="0.3rem">
    <label for="members">"Members of this group"</label>
    <combobox.MultiSelect
      id="members"
      chosen={@members.map(option)}
      options={@offered.first_items(most_offered).map(option)}
      on.search={@search = value}
      on.change={@members = value.map(choice => choice.value)}
    />
    <small class="muted">
      "“{group}” adds no species wherever one of these is listed. Add any that the spelling doesn't give away."
    </small>
  </div>
}
