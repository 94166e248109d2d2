// Draws a phrase on a stave, with each note's name under it. The notes wrap as words do, over a
// backdrop of empty staves that's cut off where they end.
import icons { Icon }
import ../../share/compass { Clef }
import ../../share/note { Accidental, Note }
import ./engraving
import ./naming
import ./playback

// In pixels. A line is at y = 0, -10 and so on up to -40.
const step_height = 5
const caption_height = 22

// The part of the drawing that each row shows, which has room for the clef and every note.
data Frame { top: Int, height: Int }

fn frame_for(notes: [Note], clef: Clef) -> Frame {
  positions = notes.map(it => engraving.position(it, clef))
  highest = max((positions.max() else 0) + 4, 12)
  lowest = min((positions.min() else 0) - 3, -6)
  Frame { top: -highest * step_height, height: (highest - lowest) * step_height }
}

// A stave with a button that plays it. `marked_at` has the positions of the notes that have
// changed.
pub view Stave(label: Text, notes: List<Note>, clef: Clef, marked_at: List<Int> = []) {
  var is_playing = false
  var position = 0

  task play {
    run while @is_playing
    restart on notes

    for at, it in notes {
      @position = at
      playback.pluck(it.pitch)
      await sleep(playback.note_length)
    }

    @is_playing = false
  }

  <div class="playable">
    <button
      type="button"
      class="ghost icon"
      aria-label="{if @is_playing { "Stop" } else { "Play" }} {label}"
      on.click={@is_playing = not @is_playing}
    >
      <Icon name={if @is_playing { icons.square } else { icons.play }}/>
    </button>
    <Notes
      notes={notes}
      clef={clef}
      marked_at={marked_at}
      sounding={if @is_playing { @position } else { none }}
    />
  </div>
}

view Notes(notes: List<Note>, clef: Clef, marked_at: List<Int>, sounding: Int?) {
  live frame = frame_for(notes, clef)

  <div class="stave" style.--row-height="{@frame.height + caption_height}px">
    <div class="backdrop" aria-hidden="true">
      for _row in 0..notes.size.ceil_div(2) { <EmptyStave clef={clef} frame={@frame}/> }
    </div>
    <ol>
      for at, note in notes key at {
        <li
          class.quarter={note.pitch % 2 == 1}
          class.marked={marked_at.has(at)}
          class.sounding={at == sounding}
        >
          <svg
            viewBox="-28 {@frame.top} 48 {@frame.height}"
            width="48"
            height={@frame.height}
            aria-hidden="true"
          >
            <NoteHead
              position={engraving.position(note, clef)}
              sign={if engraving.needs_sign(notes, at) { note.accidental } else { none }}
            />
          </svg>
          <span class="note-name">{note.name(naming.chosen)}</span>
        </li>
      }
    </ol>
  </div>
}

view NoteHead(position: Int, sign: Accidental?) {
  for line in engraving.ledger_lines(position) {
    <path class="ledger" d="M-10 {-line * step_height} h20"/>
  }
  <g class="head" transform="translate(0 {-position * step_height})">
    <ellipse rx="6.2" ry="4.4" transform="rotate(-20)"/>
    if sign is some(accidental) {
      <path class="sign {accidental.name}" transform="translate(-17 0)" d={sign_path(accidental)}/>
    }
  </g>
}

// Fonts seldom have the Arabic half-flat and half-sharp, so every sign is drawn.
table sign_path(accidental: Accidental) -> Literal {
  :flat       => "M-2.5-16V5C2 2 5-1.5 3-4C1.5-5.5-1-4-2.5-1.5"
  :half_flat  => "M-2.5-16V5C2 2 5-1.5 3-4C1.5-5.5-1-4-2.5-1.5M-7-7.5L2-12.5"
  :natural    => "M-2.5-12V5L2.5 3.5M2.5 12V-5L-2.5-3.5"
  :half_sharp => "M0-11V11M-4-2.5L4-5M-4 5L4 2.5"
  :sharp      => "M-2-10.5V12M2-12V10.5M-5-2.5L5-5.5M-5 5.5L5 2.5"
}

view EmptyStave(clef: Clef, frame: Frame) {
  <svg width="100%" height={frame.height + caption_height}>
    <g transform="translate(0 {-frame.top})">
      for line in 0..5 { <line x2="100%" y1={-10 * line} y2={-10 * line}/> }
      if clef is :bass { <BassClef/> } else { <TrebleClef/> }
      if clef is :tenor { <text x="12" y="27">"8"</text> }
    </g>
  </svg>
}

view TrebleClef() {
  <path
    class="clef"
    d="M16-6C11-8 11-15 17-16C25-17 28-4 19-1C9 2 2-7 5-16C8-25 20-30 21-42C21.5-47 20-52 18-53C13-50 12-42 13.5-35L20 6C21 14 12 17 10 11"
  />
  <circle cx="12" cy="10" r="3"/>
}

view BassClef() {
  <path class="clef" d="M5-30C5-42 23-44 23-29C23-19 14-11 5-6"/>
  <circle cx="7.5" cy="-30" r="3.4"/>
  <circle cx="29" cy="-35" r="1.8"/>
  <circle cx="29" cy="-25" r="1.8"/>
}
