// The button that copies the chosen week's call as a message.
import icons { Icon }
import widgets/toasts
import ../rules/message { message_of }
import ../year

// A test's browser always copies, so a test puts an unwilling one in this one's place.
pub port Copier {
  write(text: Str) within forever -> copied | refused
}

pub data BrowserCopier {}

pub BrowserCopier is Copier {
  fn write(self, text: Str) -> Copier.write {
    if await Clipboard.write(text) { :copied } else { :refused }
  }
}

pub view CopyTimesButton() {
  <button class="small" on.click={copy_times()}>
    <Icon name={icons.clipboard_copy}/>"Copy times"
  </button>
}

// A second press may be for another week, so it isn't ignored while the browser is still answering.
action copy_times() {
  restart if running

  claim never uses Storage
  claim year.show_week never called

  if await Copier.write(message_of(year.previewed, year.week)) is :copied {
    toasts.show("Times copied, ready to paste.", kind: :success)
  } else {
    toasts.show("This browser wouldn’t copy the times.", kind: :error)
  }
}
