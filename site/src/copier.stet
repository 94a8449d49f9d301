// Copies a poem or a link, and tells the player whether that worked.
import widgets/toasts

// This is a port so that a test can refuse, as a browser may.
pub port Copier {
  write(text: Str) within forever -> copied | refused
}

pub data BrowserCopier {}

pub BrowserCopier is Copier {
  fn write(self, text: Str) -> Copier.write {
    if await Clipboard.write(text) { :copied } else { :refused }
  }
}

// `noun` is what the messages call the text, and `detail` is added once it's copied.
pub fn copy_and_tell(noun: Str, text: Str, detail: Str = "") {
  if await Copier.write(text) is :copied {
    toasts.show("The {noun} is copied{detail}.", kind: :success)
  } else {
    toasts.show("This browser wouldn’t copy the {noun}.", kind: :error)
  }
}
