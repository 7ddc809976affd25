// Ways to take the work out of the page.
import browser
import icons { Icon }
import widgets/toasts
import ../planner
import ../report
import ./settings

action copy_link() {
  skip if running

  planner.save_address()
  if await Clipboard.write(window.location.href) {
    toasts.show("The link to this mission is copied.", kind: :success)
  } else {
    toasts.show("This browser wouldn't copy it. The page's address is the same link.", kind: :error)
  }
}

pub view CopyLink() {
  <button class="ghost small" on.click={copy_link()}><Icon name={icons.link}/>"Copy link"</button>
}

// A file has no count of what's still waiting, so it's only offered once the shortlist is whole.
pub view Download() {
  <button
    class="icon"
    aria-label="Download the shortlist"
    data-tip="Download the whole shortlist as CSV"
    disabled={planner.tally.waiting > 0}
    on.click={Files.download(
      File([report.as_csv(planner.entries, settings.goal)], "shortlist.csv")
    )}
  >
    <Icon name={icons.download}/>
  </button>
}
