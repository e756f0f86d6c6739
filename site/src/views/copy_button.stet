// A button that puts some text on the clipboard, and says whether that worked.
import icons { Icon }
import messages
import widgets/toasts

table Say | text: Literal? {
  copied  | `Copied.`
  refused | `This browser wouldn't copy it.`
}

Say is translated

pub view CopyButton(label: Str, text: Str, ...button) {
  action copy_text() {
    skip if running

    if await Clipboard.write(text) {
      toasts.show(say(:copied), kind: :success)
    } else {
      toasts.show(say(:refused), kind: :error)
    }
  }

  <button on.click={copy_text()} ...><Icon name={icons.clipboard}/>{label}</button>
}
