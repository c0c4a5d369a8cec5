// What the tabs for entering things have in common.
import icons { Icon }
import notices { Notices }
import widgets/dialog
import widgets/toasts
import ../rules/calendar { Date }
import ../rules/house { Material }
import ../wording

// A heading with a sentence under it. Its children are its buttons.
pub view Intro(title: Str, text: Str, children: view()) {
  <header class="intro">
    <div><h2>{title}</h2><p>{text}</p></div>
    children()
  </header>
}

pub view AddButton(label: Str, on.click) {
  <button class="primary" on.click={on.click()}><Icon name={icons.plus}/>{label}</button>
}

pub view EditButton(name: Str, on.click) {
  <button class="icon ghost" aria-label="Edit {name}" on.click={on.click()}>
    <Icon name={icons.pencil}/>
  </button>
}

pub view NameField(edit name: Text, example: Str) {
  <label>
    "Name"
    <input
      value={edit @name}
      placeholder={example}
      required
      pattern=".*\\S.*"
      maxlength="80"
      autofocus
    />
  </label>
}

pub view MaterialOptions(materials: List<Material>) {
  <option value="">"Choose…"</option>
  for material in materials {
    <option value="{Int(material.id)}">
      {material.name} if not material.unit.is_empty() { " ({material.unit})" }
    </option>
  }
}

// A table's cell for a material. `arrival` is empty if there's no delivery to wait for.
pub view MaterialCell(name: Str, arrival: Str) {
  if arrival.is_empty() {
    {name}
  } else {
    <div class="titled">{name} <small>{arrival}</small></div>
  }
}

// Says what a form's field takes, once the form has refused its entry. `field` is the field's name.
pub view Wanted(field: Str, text: Str) {
  <Notices field={field} class="field-error">
    view show(notice) { "{notice.label}: {text}" }
  </Notices>
}

pub fn date_wanted(earliest: Date? = none, latest: Date? = none) -> Text {
  first = earliest.map(date => wording.date(calendar.day_of(date))) else "1 Jan 2000"
  last = latest.map(date => wording.date(calendar.day_of(date))) else "31 Dec 2099"
  "Give a date from {first} to {last}."
}

// Whether an edit has left anything in a field. A button that changes a form empties any entry that
// can't be read. So a field where empty means the suggestion is required, once something has been
// typed in it, until it's emptied by hand.
pub fn leaves_text(edited: TextEvent) -> Bool { edited.selection is some((_, caret)) and caret > 0 }

// A number outside any form, which is saved as it's left. If `accept` gives none, the field says
// what's wanted and goes back to the saved number.
pub view SavedNumber<T: Copy + Owned>(
  label: Str,
  saved: Int,
  accept: fn(Int) -> T?,
  wanted: Str,
  on.save: T,
  ...input,
) {
  var typed: Int? = saved

  task follow_saved {
    restart on saved

    @typed = saved
  }

  fn leave() {
    if @typed is some(number) and accept(number) is some(accepted) {
      on.save(accepted)
    } else {
      toasts.show("{label}: {wanted}", kind: :error, duration: 10s)
    }

    @typed = saved
  }

  <input aria-label={label} inputmode="numeric" value={edit @typed} on.change={leave()} .../>
}

// A click outside doesn't close it, since that would throw away a half-filled form.
pub view FormDialog(
  title: Str,
  can_remove: Bool = false,
  save_label: Str = "Save",
  children: view(),
  on.save,
  on.remove,
  on.close,
) {
  // Passing `form` has the fields' problems shown in the page, where `Wanted` can word them, and
  // not in the browser's bubble. It has to fill some parameter, though the fields are all tied to
  // vars.
  fn submit(_unread: Text) { on.save() }

  <dialog.AlertDialog class="form-dialog" role="dialog" aria-label={title} on.close={on.close()}>
    <form on.submit={submit(form)} data-validate-on-blur="">
      <h2>{title}</h2>
      <input type="hidden" name="unread"/>
      children()
      <footer class="buttons">
        if can_remove {
          <button type="button" class="ghost remove" on.click={on.remove()}>"Remove"</button>
        }
        <button type="button" on.click={on.close()}>"Cancel"</button>
        <button class="primary">{save_label}</button>
      </footer>
    </form>
  </dialog.AlertDialog>
}
