// Adding a supporter, or changing their details.
import router
import widgets/dialog
import ../parts/form_dialog { FormDialog, merge }
import ../parts/pickers { AddressField, GroupsField }
import ../rules/address { Address }
import ../rules/book { Problem }
import ../rules/household_lines { Line }
import ../rules/person { Closure, Details, DetailsProblem, Person }
import ../rules/spelling
import ../store
import ../wording

fn merge_details(opened: Details, typed: Details, saved: Details) -> Details {
  Details {
    name: merge(opened.name, typed.name, saved.name),
    email: merge(opened.email, typed.email, saved.email),
    phone: merge(opened.phone, typed.phone, saved.phone),
    address: merge(opened.address, typed.address, saved.address),
    groups: merge(opened.groups, typed.groups, saved.groups),
  }
}

// The household's line that saving this address would remove.
fn line_lost(opened: Details, typed: Str, saved: Details) -> Line? {
  left = try saved.home_left_for(merge(opened.address, Address.read(typed), saved.address))
  store.book.lines.get(left.key)
}

fn confirm_reopening(name: Str) -> Bool {
  await dialog.confirm(
    "Reopen this record?",
    detail: "{name} may then be contacted again.",
    accept: "Reopen it",
    decline: "Keep it closed",
    is_destructive: true,
  )
}

// With no person, it adds one.
pub view PersonForm(person: read Person?, on.close) {
  var name = person?.details.name else ""
  var email = person?.details.destination(:email) else ""
  var phone = person?.details.phone else ""
  var address = person?.details.address?.line else ""
  var groups: List<Text> = person?.details.groups else []
  var closure: Closure? = person?.closure
  var first_closure: Closure? = person?.closure
  var first_details: Details? = person?.details
  var problem: Text? = none

  live name_key = spelling.key(@name)
  live is_name_taken =
    person is none and store.book.people.any(other => spelling.key(other.details.name) == @name_key)

  fn save() {
    details = Details { ..Details.read(@name, @email, @phone, @address), groups: @groups }
    if person?.id is some(id) and @first_details is some(opened) {
      // Correcting a phone number mustn't reopen a record that another tab has just closed.
      (chosen, is_changed) = (@closure, @closure != @first_closure)
      if is_changed and chosen is none and not await confirm_reopening(opened.name) { return }
      store.change(book => {
        book.update(id, merge_details(opened, details, book.people[id].details))
        if is_changed { book.set_closure(id, chosen) }
      })

      on.close()
    } else {
      router.push("/supporters/{store.change(book => book.add(details))}")
    }
  }

  <FormDialog
    title={if person is none { "Add a supporter" } else { "Edit details" }}
    accept="Save"
    problem={@problem}
    on.close={on.close()}
    on.submit={await save() catch error {
      @problem = match error {
        DetailsProblem(what) => "{what}"
        Problem(what) => wording.problem(what)
      }
    }}
  >
    <label>"Name" <input autofocus autocomplete="off" value={edit @name}/></label>
    if @is_name_taken {
      <p class="alert warning">
        "Someone with this name is already in the book. A second record wouldn’t have their refusals."
      </p>
    }
    <div class="fields">
      <label>"Email" <input inputmode="email" autocomplete="off" value={edit @email}/></label>
      <label>"Phone" <input type="tel" autocomplete="off" value={edit @phone}/></label>
    </div>
    <AddressField label="Address" address={edit @address}/>
    if person is some(saved)
        and @first_details is some(opened)
        and line_lost(opened, @address, saved.details) is some(line) {
      <p class="alert warning">"They’re leaving their household, so its line “{line}” will go."</p>
    }
    <GroupsField
      label="Groups"
      hint="Pick one, or type a new one. A campaign can be aimed at groups."
      allows_new={true}
      groups={edit @groups}
    />
    if person is not none {
      <label>
        "Record"
        <select value={edit @closure}>
          <option value="">"Open"</option>
          for reason in Closure.all {
            <option value={reason.name}>"Closed: {reason.label}"</option>
          }
        </select>
      </label>
    }
  </FormDialog>
}
