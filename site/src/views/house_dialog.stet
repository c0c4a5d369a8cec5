// Names the house, saves it to a file, and replaces it with another.
import browser
import icons { Icon }
import json
import uploads
import widgets/dialog
import widgets/toasts
import ../example
import ../navigation
import ../rules/house { House }
import ../state

// Returns false if the family chooses to keep the house that it has.
pub fn replace_house(next: House) -> Bool {
  state.catch_up()
  if not state.is_example {
    detail = "“{state.house.name}” will be gone from this browser. Save a copy first if you want to keep it."
    if not await dialog.confirm(
      "Replace this house?",
      detail: detail,
      accept: "Replace",
      is_destructive: true,
    ) {
      return false
    }
  }

  navigation.show(:plan)
  state.open(next)
  true
}

fn open_copy(file: File) -> Bool {
  if await Files.read_text(file) is some(text) and state.read_house(text) is some(house) {
    return await replace_house(house)
  }

  toasts.show("That file isn't a house that this page saved.", kind: :error)
  false
}

fn save_copy() {
  state.catch_up()
  Files.download(File([json.encode(state.house)], "house-plan.json"))
}

fn rename(name: Str) {
  if not name.is_blank() { state.change(house => house.name = name.trim()) }
}

pub view HouseDialog(on.close) {
  <dialog.Dialog class="form-dialog" aria-label="This house" on.close={on.close()}>
    <h2>"This house"</h2>
    <div class="stack">
      <label>
        "Name" <input value={state.house.name} maxlength="80" on.change={rename(value)}/>
      </label>
      <p class="muted">
        "It's kept in this browser, and isn't sent anywhere. Clearing the browser's data loses the house. Save a copy to back it up, or to share it with the family."
      </p>
      <div class="row">
        <button on.click={save_copy()}>
          <Icon name={icons.download}/>"Save a copy"
        </button>
        <uploads.FileButton
          accept=".json,application/json"
          multiple={false}
          on.files={if value.first() is some(file) and await open_copy(file) { await on.close() }}
        >
          <Icon name={icons.folder_open}/>"Open a copy"
        </uploads.FileButton>
      </div>
      <div class="row">
        <button
          on.click={if await replace_house(example.empty(state.today())) { await on.close() }}
        >
          <Icon name={icons.house_plus}/>"Start an empty house"
        </button>
        <button
          on.click={if await replace_house(example.house(state.today())) { await on.close() }}
        >
          <Icon name={icons.house}/>"Load the example"
        </button>
      </div>
    </div>
    <footer class="buttons"><button class="primary" on.click={on.close()}>"Close"</button></footer>
  </dialog.Dialog>
}
