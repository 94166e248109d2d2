// Says whether a concert is published, and whether it has been edited since.
import ../../src/concerts { Listed }

pub view PublishedBadge(concert: Listed) {
  if concert.published is none {
    <span class="badge">"Draft"</span>
  } else {
    <span class="badge success">"Published"</span>
    if has_edits(concert) { <span class="badge warning">"Edited since"</span> }
  }
}

pub fn has_edits(concert: Listed) -> Bool {
  concert.published is some(it) and (it.billing != concert.billing or it.items != concert.items)
}
