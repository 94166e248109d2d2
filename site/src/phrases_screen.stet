// A song's draft.
import ../../src/songs
import ./layout { Shell }
import ./song_header { SongHeader }

view PhrasesScreen(id: Text) at "/songs/{id}" in Shell {
  live song = await Server.songs.one(id)

  <main class="flow"><SongHeader song={@song}/></main>
}
