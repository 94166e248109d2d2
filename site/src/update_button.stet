// Releases a song's draft for every singer whose release is out of date, with one message.
import calls
import icons { Icon }
import widgets/toasts
import ../../share/bidi { isolate }
import ../../share/note
import ../../share/wording { in_a_list }
import ../../src/updates { Plan, Released }
import ./form_parts { FormDialog, MessageField }
import ./preview { LeftOut }

pub view UpdateButton(plan: Plan) {
  live decision = calls.deciding_on(plan)
  var is_asking = false

  <div class="row">
    <p>"{plan.out_of_date.size.with_noun("release is", "releases are")} out of date."</p>
    <button class="primary end" on.click={@is_asking = true}>
      <Icon name={icons.refresh_cw}/>"Update all"
    </button>
  </div>
  if @is_asking {
    <FormDialog aria-label="Update these releases" on.close={@is_asking = false}>
      <form
        on.submit={
          released = await Server.updates.release_all(@decision.seen, form)
          form.reset()
          @is_asking = false
          toasts.show(describe(released), kind: :success, duration: 15s)
        }
      >
        <h2>"Update these releases?"</h2>
        <ul>
          for it in plan.out_of_date {
            <li>
              "Release {it.number} for " <bdi>{it.singer}</bdi> ", {note.describe_move(it.shift)}"
            </li>
          }
        </ul>
        if plan.obstacle is some(reason) {
          <p class="alert danger">{reason}</p>
        } else {
          <p>
            "Each singer keeps their shift, and every musician gets all of their new parts at once."
          </p>
          <LeftOut names={left_out(plan)}/>
          <MessageField/>
        }
        <footer>
          <button type="button" on.click={@is_asking = false}>"Cancel"</button>
          <button class="primary" disabled={plan.obstacle is not none}>
            "Release to everyone"
          </button>
        </footer>
      </form>
    </FormDialog>
  }
}

fn left_out(plan: Plan) -> List<Text> {
  Set.of(plan.out_of_date.flat_map(it => copy it.left_out)).keys()
}

fn describe(released: [Released]) -> Text {
  each_one = released.map(it => "release {it.number} for {isolate(it.singer)}")
  "Now on the stands: {in_a_list(each_one)}."
}
