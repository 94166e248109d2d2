// Which edits put a release out of date.
import test_tabs { css }
import server/scenarios
import ./main { play }
import ./test_calls { TestSong, edit_instrument, edit_singer }
import ./test_company { Company, set_up }
import ./test_pages { highlighted, marks_shown }
import ./songs

with scenarios, test_tabs

// The numbers of the releases that are. The list of songs and "Update all" have to agree.
fn out_of_date(song: TestSong) -> List<Int> {
  listed = song.director.send(Server.songs.list()).first_where(it => it.id == song.id) else never
  flagged = listed.on_stands.filter(it => it.is_out_of_date).map(it => it.summary.number).sorted()
  expect flagged == song.update_plan().out_of_date.map(it => it.number)
  flagged
}

test "an edit to a singer or an instrument only counts if it would change the parts" {
  play(() => {
    Company { director, qanun, dalia, karim, layali, .. } = set_up()
    edit_singer(director, dalia.id, it => { it.lowest_comfortable = "E4" })
    edit_instrument(director, qanun.id, it => it.player_ids.clear())
    expect out_of_date(layali).is_empty()
    edit_instrument(director, qanun.id, it => { it.name = "Kanun" })
    expect out_of_date(layali) == [1, 2]
    edit_instrument(director, qanun.id, it => { it.name = "Qanun" })
    expect out_of_date(layali).is_empty()
    edit_singer(director, karim.id, it => { it.lowest = "D4" })
    expect out_of_date(layali) == [2]
  })
}

test "a phrase that's typed back has to be in its old place, and is new once another is changed" {
  play(() => {
    Company { oud, dalia, layali, .. } = set_up()
    layali.type_back("A")
    expect out_of_date(layali) == [1, 2]
    layali.move_phrase("A", before: "B")
    expect out_of_date(layali).is_empty()

    layali.retype("B", "G4 A Bb G")
    _ = layali.update_all()
    tab = oud.open_part(layali, dalia.id)
    expect marks_shown(tab)
      == ["A: New phrase, since release 1", "B: Notes changed, since release 1"]
    expect highlighted(tab) == ["G4"] and tab.count(css(".marked:last-child")) == 1
    expect tab.is_visible("No longer in this part: A (was in release 1)")
  })
}

test "swapping two phrases that are alike in every way puts nothing out of date" {
  play(() => {
    layali = set_up().layali
    first = layali.phrase("B")
    layali.add_phrase(first.details)
    _ = layali.update_all()
    layali.move_phrase("B")
    expect layali.phrases()[2].id == first.id and out_of_date(layali).is_empty()
  })
}
