// Sending a plan to a colleague as a link, and opening one that was sent.
import browser
import router
import widgets/dialog
import widgets/toasts
import ./planner
import ./rules/links
import ./wording { replaced_text }

pub action copy_link() {
  skip if running

  (address, _) = browser.document.url.cut('#')
  if await Clipboard.write("{address}#{links.fragment_of(planner.plan)}") {
    changes = if planner.plan.changes.is_empty() { "" } else { " its changed weeks," }
    toasts.show(
      "Link copied. It holds the call,{changes} the people and their cities’ rules.",
      kind: :success,
    )
  } else {
    toasts.show("This browser wouldn’t copy the link.", kind: :error)
  }
}

task open_link {
  restart on router.fragment()

  if not router.fragment().starts_with(links.prefix) { return }
  if links.plan_in(router.fragment()) is some(shared) {
    if await may_replace_plan() { planner.adopt(shared) }
  } else {
    toasts.show(
      "That link is damaged or cut short, so it wasn’t opened.",
      kind: :error,
      duration: 0s,
    )
  }

  // If the link stayed in the address, a reload would open it again over any later changes.
  router.replace("#")
}

// Going to a link again while it's asking leaves the address as it is, but closes its question.
task ask_again {
  loop {
    await Window.wait_for(["popstate"])
    open_link.restart()
  }
}

fn may_replace_plan() -> Bool {
  if not planner.has_saved { return true }

  // Going to a link declines any question, as Back does, so this one waits until that's over.
  await sleep(0s)
  await dialog.confirm(
    "Open the shared call?",
    detail: replaced_text(not planner.plan.changes.is_empty()),
    accept: "Open it",
    decline: "Keep mine",
  )
}
