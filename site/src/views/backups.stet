// The dialog in which a site is saved to a file, or opened from one.
import icons { Icon }
import uploads
import widgets/dialog
import widgets/toasts
import ../rules/backup
import ../sites
import ../today

fn download() {
  name = "{sites.open.title} {today.date}.json"
  Files.download(Files.from_bytes(name, "application/json", backup.write(sites.open)))
}

// This is outside the view, since opening the first of several files takes the view away.
action open_backups(files: List<File>) {
  queue if running

  for file in files {
    text = await Files.read_text(file) else ""
    if backup.restore(text) is some(site) {
      toasts.show("{site.title} is restored.", kind: :success)
      sites.add(site)
    } else {
      toasts.show("{Files.name(file)} isn't a backup that can be read.", kind: :error)
    }
  }
}

pub view Backups(on.close) {
  <dialog.Dialog aria-label="Backups" on.close={on.close()}>
    <div class="stack">
      <h2>"Backups"</h2>
      <p>"Your sites are kept only in this browser, and clearing its data erases them."</p>
      <button class="primary" on.click={download()}>
        <Icon name={icons.download}/>"Download this site"
      </button>
      <uploads.DropZone class="empty" on.files={open_backups(value)}>
        <uploads.FileButton accept=".json,application/json" on.files={open_backups(value)}>
          "Open a backup"
        </uploads.FileButton>
        <small>"Or drop one here. It's added as a new site, and replaces nothing."</small>
      </uploads.DropZone>
      <button on.click={on.close()}>"Close"</button>
    </div>
  </dialog.Dialog>
}

pub view StorageWarning() {
  if sites.is_unavailable {
    <p class="alert danger" role="alert">
      "This browser won't let the page save. Download a backup before you leave."
    </p>
  } else if sites.unreadable_count > 0 {
    <p class="alert warning" role="alert">
      "{sites.unreadable_count.with_noun("saved site", "saved sites")} couldn't be read. Nothing has been erased."
    </p>
  }
}
