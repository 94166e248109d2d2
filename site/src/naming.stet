// Whether notes are shown as C D E or as Do Re Mi, which each device remembers.
import ../../share/note { Naming }

pub var chosen: Naming = Naming.from_name(Storage.get(:device, "naming") else "") else :letters

fn choose(naming: Naming) {
  @chosen = naming
  _ = Storage.set(:device, "naming", naming.name)
}

pub view NamingSwitch() {
  <div class="segmented naming" role="group" aria-label="Note names">
    <button class="small" aria-pressed={@chosen is :letters} on.click={choose(:letters)}>
      "C D E"
    </button>
    <button class="small" aria-pressed={@chosen is :solfege} on.click={choose(:solfege)}>
      "Do Re Mi"
    </button>
  </div>
}
