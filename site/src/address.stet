// Opens the link that's in the address, when the page opens and whenever that changes.
import router
import widgets/toasts
import ./design { read_link }
import ./returning
import ./studio

// The link is opened first, so that a bookmark can take its print on to where a draft was waiting.
task follow_address {
  restart on router.fragment()

  if router.fragment() != "" { open_link(router.fragment()) }
  returning.set_out()
}

fn open_link(link: Str) {
  match read_link(link) {
    :sound(design) => studio.open(design)
    :too_large => toasts.show("That link is too large to open.", kind: :error)
    :damaged =>
      toasts.show("That link is damaged, so its drawing couldn’t be opened.", kind: :error)
  }
}
