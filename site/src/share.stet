// The links to Explore's diagram, and the page's own address.
import browser
import icons { Icon }
import router
import widgets/dialog
import ./drawing { Drawing }
import ./links { Link, Purpose, links_to }
import ./notices { TooSmall }

table title(purpose: Purpose) -> Str {
  :explore => "Explore this picture"
  :quiz    => "Take a quiz on it"
}

// Takes a link out of the address once it no longer says what's showing.
pub fn forget_link() {
  // An empty address leads to the present one, with all of its path and query and no fragment.
  here = safe_href("") else panic("an empty address is a relative one")
  if not router.fragment().is_empty() { router.replace(here) }
}

pub view Share(drawing: Drawing, on.close) {
  var here = window.location.href
  var copied: (Purpose, Bool)? = none

  action copy_link(purpose: Purpose, address: Text) {
    skip if running

    @copied = (purpose, await Clipboard.write(address))
  }

  links = links_to(drawing)

  <dialog.Dialog class="share" aria-label="Share this diagram" on.close={on.close()}>
    <h2>"Share this diagram"</h2>
    for link in links key link.purpose {
      address = "{@here.cut('#').0}#{link.fragment()}"
      <div class="shared">
        <h3>{title(link.purpose)}</h3>
        <code>{address}</code>
        <div class="row">
          <button
            aria-label="Copy the {link.purpose.name} link"
            on.click={copy_link(link.purpose, address)}
          >
            <Icon name={icons.clipboard_copy}/>"Copy"
          </button>
          <span class="muted" role="status">
            if @copied is some((purpose, has_worked)) and purpose == link.purpose {
              if has_worked {
                "Copied."
              } else {
                "This browser wouldn’t copy it. Select the link instead."
              }
            }
          </span>
        </div>
      </div>
    }
    if links.size == 1 { <TooSmall/> }
    <footer><button class="primary" on.click={on.close()}>"Done"</button></footer>
  </dialog.Dialog>
}
