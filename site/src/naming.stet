// Whether notes and keys are named as C D E or as Do Re Mi, which each device remembers.
import ../../share/bidi { isolate }
import ../../share/note { Naming, Tone }

pub var chosen: Naming = Naming.from_name(Storage.get(:device, "naming") else "") else :letters

fn choose(naming: Naming) {
  @chosen = naming
  _ = Storage.set(:device, "naming", naming.name)
}

// Says what a song is in, as in "Bayati on D".
pub fn describe_key(maqam: Str, tonic: Tone) -> Text {
  name = note.plain(tonic).tone_name(@chosen)
  if maqam.is_blank() { "On {name}" } else { "{isolate(maqam.trim())} on {name}" }
}

pub view NamingSwitch() {
  <div class="segmented naming" role="group" aria-label="Note names">
    <button class="small" aria-pressed={@chosen is :letters} on.click={choose(:letters)}>
      "C D E"
    </button>
    <button class="small" aria-pressed={@chosen is :solfege} on.click={choose(:solfege)}>
      "Do Re Mi"
    </button>
  </div>
}
