// Carrying procedures to another console, or keeping a copy, as a file.
import browser
import icons { Icon }
import uploads
import widgets/toasts
import ../dispatch
import ../rules/library

pub view Sharing() {
  <div class="row">
    <button class="small ghost" disabled={dispatch.procedures.is_empty()} on.click={download()}>
      <Icon name={icons.download}/>"Export"
    </button>
    <uploads.FileButton
      class="small ghost"
      accept=".json"
      multiple={false}
      on.files={for file in value { open(file) }}
    >
      <Icon name={icons.upload}/>"Import"
    </uploads.FileButton>
  </div>
}

fn download() {
  Files.download(File([library.to_file(dispatch.procedures)], "ten-mark-procedures.json"))
}

action open(file: File) {
  queue if running

  text = await Files.read_text(file)
  found = library.from_file(text else "") catch unknown {
    toasts.show(
      "Nothing was imported. This page doesn't know the key \"{unknown.name}\".",
      kind: :error,
    )
    return
  }

  procedures = found else {
    toasts.show("That isn't a file of procedures from this page.", kind: :error)
    return
  }

  if dispatch.revise(:take_in(procedures)) is some(objection) {
    toasts.show("Nothing was imported. {objection.message}", kind: :error)
  } else {
    count = procedures.size.with_noun("procedure", "procedures")
    toasts.show("Imported {count}, in place of any with the same name.", kind: :success)
  }
}
