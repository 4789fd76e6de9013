// Fields that suggest what's already in the book.
import text_search
import widgets/combobox { Combobox, MultiSelect, Option }
import ../rules/address { Address }
import ../rules/groups { group_names, respell_groups }
import ../rules/households
import ../rules/spelling
import ../store

pub view AddressField(label: Str, edit address: Text) {
  live known = households.households(store.book.people).map(home => home.address)
  live spellings = @known.map(other => (other, spelling.key(other.line)))
  live typed = spelling.key(@address)
  live typed_key = Address.read(@address)?.key else ""

  // The list covers the form's buttons, so it only shows while it has something to add.
  // A postcode that's half typed is only found in the spelling, which keeps its space.
  live matches = @spellings
    .filter(((other, spelled)) => {
      not @typed.is_empty()
        and other.key != @typed_key
        and (spelled.contains(@typed) or other.key.contains(@typed_key))
    })
    .map(((other, _)) => other.line)

  <div class="field">
    <label for="address">{label}</label>
    <Combobox
      id="address"
      text={@address}
      options={@matches[..min(6, @matches.size)]}
      on.input={@address = value}
      on.pick={@address = value}
    >
      view row(line) { {line} }
    </Combobox>
    <small class="muted">"People at the same address are one household."</small>
  </div>
}

pub view GroupsField(label: Str, hint: Str, allows_new: Bool, edit groups: List<Text>) {
  var search = ""
  live known = group_names(store.book.people)

  <div class="field">
    <label for="groups">{label}</label>
    <MultiSelect
      id="groups"
      chosen={@groups.map(option)}
      options={@known.filter(name => text_search.contains(name, @search)).map(option)}
      allows_custom={allows_new}
      on.search={@search = value}
      on.change={@groups = respell_groups(value.map(chosen => chosen.value), @known)}
    />
    <small class="muted">{hint}</small>
  </div>
}

fn option(name: Text) -> Option { Option { value: name, label: name } }
