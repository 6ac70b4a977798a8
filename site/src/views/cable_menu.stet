// What can be done with a whole cable.
import icons { Icon }
import router
import widgets/dialog
import widgets/menus { Menu, MenuItem }
import ../rules/cable { Cable, Details }
import ../store
import ../transfer

pub view CableMenu(id: Text, it: Cable) {
  fn start_copy() {
    details = Details { ..it.details, name: "Copy of {it.details.name}" }
    copy_id = store.add(Cable(details, it.limits(), plan: it.schedule))
    router.push("/?cable={copy_id}&step=setup")
  }

  action delete() {
    skip if running

    detail = "Its results, its repairs and its certificate go too, unless you’ve downloaded them."
    if await dialog.confirm(
      "Delete {it.details.name}?",
      detail: detail,
      accept: "Delete",
      is_destructive: true,
    ) {
      store.remove(id)
      router.replace("/")
    }
  }

  <Menu class="ghost icon" aria-label="More">
    view label() { <Icon name={icons.ellipsis_vertical}/> }
    <MenuItem on.click={transfer.download(it)}>
      <Icon name={icons.download}/>"Download the record"
    </MenuItem>
    <MenuItem on.click={start_copy()}>
      <Icon name={icons.copy_plus}/>"Copy the setup to a new cable"
    </MenuItem>
    <MenuItem on.click={delete()}><Icon name={icons.trash}/>"Delete this cable"</MenuItem>
  </Menu>
}
