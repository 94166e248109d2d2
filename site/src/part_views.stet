// What goes around a part's notes, on its own screen and in a booklet.
import browser
import calls
import icons { Icon }
import locale
import ../../src/parts { Cover, Entry }

// Musicians can check by this that they're all on the same release, even on paper.
pub view ReleaseStamp(cover: Cover) {
  <p class="stamp">
    <strong>"Release {cover.number}"</strong> <small>{locale.date_time(cover.released_at)}</small>
  </p>
}

pub view Message(cover: Cover) {
  if not cover.message.is_blank() {
    <p class="alert primary message">
      <Icon name={icons.message_square}/><bdi>{cover.message}</bdi>
    </p>
  }
}

pub view PrintButton() {
  <button class="end print" on.click={window.print()}><Icon name={icons.printer}/>"Print"</button>
}

pub view Receipt(entry: Entry, number: Int) {
  match entry.receipt {
    :unread => <ConfirmButton entry={entry} number={number}/>
    :read => <span class="status success">
      "The director can see that you've read release {number}."
    </span>
    :not_asked => {}
  }
}

view ConfirmButton(entry: Entry, number: Int) {
  live decision = calls.deciding_on(number)

  <button
    class="primary"
    on.click={await Server.parts.confirm(entry.song_id, entry.part_id, @decision.seen)}
  >
    "I've read release {number}"
  </button>
}
