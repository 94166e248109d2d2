// The director's list of singers, each with a drawing of their range.
import calls
import icons { Icon }
import widgets/dialog
import ../../share/bidi { isolate }
import ../../src/singers { Listed }
import ./form_parts { RowButtons }
import ./layout { Shell }
import ./naming
import ./ruler { Ruler, Scale, VoiceBars }
import ./singer_form { NewSingerForm, SingerEditor }
import ../../src/people

view SingersScreen() at "/singers" in Shell {
  live all = await Server.singers.list()
  live people = await Server.people.list()
  live scale = ruler.scale_for(@all.map(it => it.range))
  var is_adding = false
  var editing_id: Text? = none

  <title>"Singers"</title>
  <main class="flow">
    <header>
      <hgroup>
        <h1>"Singers"</h1>
        <p>"A shift has to fit a singer's range, and ranks higher where they're comfortable."</p>
      </hgroup>
      <button class="primary" on.click={@is_adding = true}>
        <Icon name={icons.plus}/>"Add singer"
      </button>
    </header>
    if @all.is_empty() {
      <p class="empty">"Add each singer, with the notes that they can reach."</p>
    }
    <ul class="roster">
      for singer in @all {
        <SingerRow singer={singer} scale={@scale} on.change={@editing_id = singer.id}/>
      }
    </ul>
  </main>
  if @is_adding {
    <NewSingerForm people={@people} on.close={@is_adding = false}/>
  }
  if @all.first_where(it => it.id == @editing_id) is some(singer) {
    <SingerEditor singer={singer} people={@people} on.close={@editing_id = none}/>
  }
}

view SingerRow(singer: Listed, scale: Scale, on.change) {
  live decision = calls.deciding_on(singer)
  live name = singer.details.name

  fn remove() {
    if await dialog.confirm("Remove {isolate(@name)}?", accept: "Remove", is_destructive: true) {
      await Server.singers.remove(@decision.seen)
    }
  }

  <li>
    <div>
      <h2><bdi>{@name}</bdi></h2>
      <small>
        if singer.details.account_id is none { "No account" } else { "Reads their own part" }
      </small>
    </div>
    <div>
      <p class="summary">
        {singer.range.name(naming.chosen)}
        if singer.comfortable != singer.range {
          " · Comfortable from {singer.comfortable.name(naming.chosen)}"
        }
      </p>
      <Ruler scale={scale} label="Their range">
        <VoiceBars scale={scale} range={singer.range} comfortable={singer.comfortable}/>
      </Ruler>
    </div>
    <RowButtons name={@name} on.change={on.change()} on.remove={await remove()}/>
  </li>
}
