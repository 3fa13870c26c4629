// Links to dealt nights, which end as in "?night=restless-417".
import browser
import icons { Icon }
import router
import ./deal { Deal, deal_linked }
import ./news
import ./session

// Opens the night that the address names. Returns false if it names none.
pub fn follow() -> Bool {
  name = router.query("night") else return false

  // A link acts once, so it leaves the address before anything can reload it.
  router.replace(Href.on_this_site(window.location.pathname) else "/")
  deal = deal_linked(name) else {
    news.tell("There's no such night.")
    return false
  }

  session.start_linked(deal)
  true
}

// A test can't make the browser's own clipboard refuse, so it takes this port's place.
pub port Copier {
  write(text: Str) within 10s -> copied | refused
}

pub data BrowserCopier {}

pub BrowserCopier is Copier {
  fn write(self, text: Str) -> Copier.write {
    if await Clipboard.write(text) { :copied } else { :refused }
  }
}

pub view CopyLink(deal: Deal) {
  // The link, if the browser has refused to copy it.
  var uncopied: Text? = none

  action copy_link() {
    skip if running

    link = "{window.location.origin}{window.location.pathname}?night={deal.link_name()}"
    is_copied = (await Copier.write(link)) is :copied
    @uncopied = if is_copied { none } else { link }
    news.tell(if is_copied { "Link copied." } else { "This browser wouldn't copy the link." })
  }

  <button class="small" on.click={copy_link()}><Icon name={icons.link}/>"Copy link"</button>
  if @uncopied is some(link) {
    <label>
      "Copy this link"
      <textarea readonly autofocus value={link} on.mount={element.select()}></textarea>
    </label>
  }
}
