// Releases the shift that's being previewed, with a message for the musicians.
import calls
import icons { Icon }
import router
import ../../share/bidi { isolate }
import ../../share/note
import ../../src/releases
import ../../src/shifts { Chosen }
import ./form_parts { FormDialog, MessageField }
import ./preview { LeftOut }

pub view ReleaseButton(chosen: Chosen, singer: Text) {
  live choice = chosen.choice
  live decision = calls.deciding_on(@choice)
  var is_asking = false

  if chosen.is_on_stands {
    <span class="badge success">"On the stands"</span>
  } else {
    <button class="primary" on.click={@is_asking = true}><Icon name={icons.send}/>"Release"</button>
  }
  if @is_asking {
    <FormDialog aria-label="Release these parts" on.close={@is_asking = false}>
      <form
        on.submit={
          _ = await Server.releases.release(@decision.seen, form)
          form.reset()
          router.push("/songs/{@choice.song_id}/releases")
        }
      >
        <h2>"Release for {isolate(singer)}, {note.describe_move(@choice.shift)}?"</h2>
        <p>
          "Every musician gets their part at once, in place of any that they have for this song with {isolate(singer)}."
        </p>
        <LeftOut names={chosen.left_out}/>
        <MessageField/>
        <footer>
          <button type="button" on.click={@is_asking = false}>"Cancel"</button>
          <button class="primary">"Release to everyone"</button>
        </footer>
      </form>
    </FormDialog>
  }
}
