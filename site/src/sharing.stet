// A link carries the whole story after its "#", which browsers never send to a server.
import browser
import codec
import router
import widgets/toasts
import ./notepad
import ./opening

const link_prefix = "story="

pub action copy_link() {
  skip if running

  address = window.location.href
  link = "{address.cut('#').0}#{link_prefix}{encode(notepad.text)}"
  if await Clipboard.write(link) {
    toasts.show("Copied. Anyone with the link can read this story.", kind: :success)
  } else {
    toasts.show("This browser wouldn’t copy the link.", kind: :error)
  }
}

// No text has this byte. A story goes between two, so a link that was cut short has only the first.
const fence: [u8] = [0xff]

fn encode(text: Str) -> Text { codec.base64_url(concat([fence, text.bytes, fence])) }

fn decode(encoded: Str) -> Text? {
  bytes = try codec.from_base64_exact(encoded, codec.base64_url_safe)
  if bytes.is_empty() { return none }

  // The page's first links had no fences.
  story = if bytes.strip_prefix(fence) is some(rest) {
    try rest.strip_suffix(fence)
  } else {
    bytes[..]
  }

  (try story.utf8()).replace("\r", "")
}

task open_links {
  restart on router.fragment()

  fragment = router.fragment()
  encoded = fragment.strip_prefix(link_prefix) else return
  if decode(encoded) is some(text) {
    opening.open_story(text)
  } else {
    toasts.show("That link is damaged, so its story can’t be opened.", kind: :error)
  }

  // If the story stayed in the address, a reload would offer to undo every edit since.
  router.replace("#")
}
