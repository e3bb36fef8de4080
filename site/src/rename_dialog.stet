// Where a candidate renames a recipient, or joins it with another.
import editing { Draft }
import widgets/dialog
import widgets/toasts
import ../../share/terms { Recipient, recipient_key }
import ../../src/codes { RecipientCodes }
import ./layout { Field }

pub view RenameDialog(recipient: RecipientCodes, all: List<RecipientCodes>, on.close) {
  var draft = Draft.of(recipient.name)
  live typed = Text(@draft.text().trim())

  // The server refuses a name that isn't valid, so there's no join to ask about.
  live namesake = all.first_where(other => {
    Recipient.of(@typed) is not none
      and other.id != recipient.id
      and recipient_key(other.name) == recipient_key(@typed)
  })

  <dialog.AlertDialog aria-label="Rename this recipient" on.close={on.close()}>
    <h2>"Rename {recipient.name}"</h2>
    <form
      edits={edit @draft}
      key={recipient.id}
      on.submit={
        joining = copy @namesake
        if joining is some(other) and not await confirm_join(recipient.name, other.name, @typed) {
          return
        }

        await Server.codes.rename(recipient.id, joining?.id, form)
        toasts.show("The new name is saved.", kind: :success)
        await on.close()
      }
    >
      <Field label="New name" value={edit @draft} autocomplete="off"/>
      <p class="muted">
        "This only changes your list. Each code still shows the name that it was made for."
      </p>
      <footer>
        <button type="button" on.click={on.close()}>"Cancel"</button>
        <button class="primary">"Save the name"</button>
      </footer>
    </form>
  </dialog.AlertDialog>
}

fn confirm_join(one: Text, other: Text, name: Text) -> Bool {
  await dialog.confirm(
    "Join “{one}” with “{other}”?",
    detail: "All their codes will be listed under “{name}”. This can't be undone.",
    accept: "Join them",
    is_destructive: true,
  )
}
