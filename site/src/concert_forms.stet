// The dialogs for a concert's name and date, and for a new item.
import editing { Draft }
import router
import text_search
import widgets/combobox
import ../../src/concerts { Listed }
import ../../src/music/concert { Billing }
import ../../src/singers
import ../../src/songs
import ./form_parts { FormButtons, FormDialog }
import ./layout { Field }

pub view NewConcertForm(on.close) {
  var draft = Draft<Billing>.blank()

  <FormDialog aria-label="New concert" on.close={on.close()}>
    <form
      edits={edit @draft}
      key={1}
      on.submit={
        id = await Server.concerts.add(form)
        form.reset()
        router.push("/concerts/{id}")
      }
    >
      <h2>"New concert"</h2>
      <BillingFields billing={edit @draft}/>
      <FormButtons on.close={on.close()}/>
    </form>
  </FormDialog>
}

pub view ConcertEditor(concert: Listed, on.close) {
  var draft = Draft.of(concert.billing)

  <FormDialog aria-label="Edit concert" on.close={on.close()}>
    <form
      edits={edit @draft}
      key={concert.id}
      on.submit={
        await Server.concerts.update(concert.id, form)
        on.close()
      }
    >
      <h2>"Edit concert"</h2>
      <BillingFields billing={edit @draft}/>
      <FormButtons on.close={on.close()}/>
    </form>
  </FormDialog>
}

view BillingFields(edit billing: Draft<Billing>) {
  <Field label="Name" value={edit @billing.name} required dir="auto" autofocus/>
  <Field label="Date" type="date" value={edit @billing.date} required/>
}

pub view NewItemForm(
  concert_id: Text,
  all_songs: List<songs.Listed>,
  all_singers: List<singers.Listed>,
  on.close,
) {
  var search = ""
  live options = all_songs.map(it => combobox.Option { value: it.id, label: it.heading.title })

  <FormDialog aria-label="New item" on.close={on.close()}>
    <form
      on.submit={
        // allow(unchecked-edit): this only adds an item, and its fields start blank.
        _ = await Server.concerts.add_item(concert_id, form)
        form.reset()
        on.close()
      }
    >
      <h2>"New item"</h2>
      <div class="stack song-picker">
        <label for="song">"Song"</label>
        <combobox.SearchableSelect
          id="song"
          name="song_id"
          required
          dir="auto"
          mode={:auto_highlight}
          options={@options.filter(it => text_search.contains(it.label, @search))}
          no_options="No song has that title."
          on.search={@search = value}
        />
      </div>
      <div>
        <label>
          "Singer"
          <select name="singer_id" required>
            <option value="">"Choose a singer"</option>
            for singer in all_singers {
              <option value={singer.id} dir="auto">{singer.details.name}</option>
            }
          </select>
        </label>
      </div>
      <FormButtons on.close={on.close()}/>
    </form>
  </FormDialog>
}
