// What the tabs for entering things have in common.
import icons { Icon }
import widgets/dialog

// A heading with a sentence under it. Its children are its buttons.
pub view Intro(title: Str, text: Str, children: view()) {
  <header class="intro">
    <div><h2>{title}</h2><p>{text}</p></div>
    children()
  </header>
}

pub view AddButton(label: Str, on.click) {
  <button class="primary" on.click={on.click()}><Icon name={icons.plus}/>{label}</button>
}

pub view EditButton(name: Str, on.click) {
  <button class="icon ghost" aria-label="Edit {name}" on.click={on.click()}>
    <Icon name={icons.pencil}/>
  </button>
}

pub view NameField(edit name: Text, example: Str) {
  <label>
    "Name"
    <input
      value={edit @name}
      placeholder={example}
      required
      pattern=".*\\S.*"
      maxlength="80"
      autofocus
    />
  </label>
}

// A click outside doesn't close it, since that would throw away a half-filled form.
pub view FormDialog(
  title: Str,
  can_remove: Bool = false,
  save_label: Str = "Save",
  children: view(),
  on.save,
  on.remove,
  on.close,
) {
  <dialog.AlertDialog class="form-dialog" role="dialog" aria-label={title} on.close={on.close()}>
    <form on.submit={on.save()}>
      <h2>{title}</h2>
      children()
      <footer class="buttons">
        if can_remove {
          <button type="button" class="ghost remove" on.click={on.remove()}>"Remove"</button>
        }
        <button type="button" on.click={on.close()}>"Cancel"</button>
        <button class="primary">{save_label}</button>
      </footer>
    </form>
  </dialog.AlertDialog>
}
