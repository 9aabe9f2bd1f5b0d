// Starting afresh, and passing a fitting between relatives and the therapist as a file.
import browser
import icons { Icon }
import json
import uploads
import widgets/dialog
import widgets/toasts
import ../rules/example { example }
import ../rules/fitting { Fitting }
import ../session

// This is more than the largest fitting that a browser can keep, at three bytes to a character.
const largest_file = 20_000_000

pub view FileButtons() {
  <div class="row end files">
    <button class="ghost" on.click={start_blank()}>
      <Icon name={icons.file_plus}/><span>"New"</span>
    </button>
    <uploads.FileButton
      class="ghost"
      accept=".json,application/json"
      multiple={false}
      on.files={for file in value { open_file(file) }}
    >
      <Icon name={icons.folder_open}/><span>"Open file"</span>
    </uploads.FileButton>
    <button class="ghost" on.click={save_file()}>
      <Icon name={icons.download}/><span>"Save file"</span>
    </button>
  </div>
}

// Says why the example is on the screen, if it is.
pub view Notice() {
  if session.is_unreadable {
    <UnreadableStorageNotice/>
  } else if session.current.is_example {
    <ExampleNotice/>
  }
}

view UnreadableStorageNotice() {
  <p class="notice" role="alert">
    "The fitting that was saved in this browser couldn't be read, so this is the example."
  </p>
}

view ExampleNotice() {
  <p class="notice">
    <span>
      <b>"This is an example. "</b>
      "See whether a wheelchair fits someone, and their care home, before it's ordered."
    </span>
    <button class="small primary" on.click={start_blank()}>"Start your own"</button>
  </p>
}

// Asks first, unless there's no work to lose.
fn may_replace(fitting: Fitting, accept: Str) -> Bool {
  if fitting == example() or fitting == Fitting.blank() { return true }

  detail = "Its measurements and choices will be lost, unless you've saved them to a file."
  await dialog.confirm(
    "Replace this fitting?",
    detail: detail,
    accept: accept,
    is_destructive: true,
  )
}

// Returns whether the fitting was replaced.
fn offer_to_replace(replacement: Fitting, accept: Str) -> Bool {
  asked_about = copy session.current
  if not await may_replace(asked_about, accept) { return false }
  if session.replace_with(replacement, asked_about) { return true }

  toasts.show("The fitting was changed in another tab, so it wasn't replaced.", kind: :error)
  false
}

action start_blank() {
  skip if running

  if await offer_to_replace(Fitting.blank(), "Start a new one") {
    session.go_to(:resident)
    Window.focus("resident-name")
  }
}

action open_file(file: File) {
  queue if running

  text = if Files.size(file) <= largest_file { await Files.read_text(file) } else { none }
  opened = Fitting.from_file(text else "") else {
    toasts.show(
      "That isn't a fitting that was saved from this page. Nothing has changed.",
      kind: :error,
    )
    return
  }

  if await offer_to_replace(opened, "Open the file") {
    toasts.show("The fitting was opened.", kind: :success)
  }
}

fn save_file() {
  name = session.current.name.trim()
  file_name = if name.is_empty() { "Wheelchair fitting.json" } else { "Wheelchair for {name}.json" }
  Files.download(File([json.encode(session.current)], file_name))
}
