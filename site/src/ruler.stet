// Draws pitches along a line, so that ranges can be compared at a glance.
import ../../share/compass { Range }
import ../../share/note { Pitch, octave_size }
import ./naming

// The pitches at the two ends of a drawing.
pub data Scale { low: Int, high: Int }

// A scale of whole octaves that has room for all of these.
pub fn scale_for(ranges: [Range]) -> Scale {
  low = ranges.map(it => Int(it.low.pitch)).min() else 0
  high = ranges.map(it => Int(it.high.pitch)).max() else 0
  Scale { low: low / octave_size * octave_size, high: (high / octave_size + 1) * octave_size }
}

// A scale that ends just beyond this range.
pub fn scale_around(range: Range) -> Scale {
  Scale { low: range.low.pitch - 2, high: range.high.pitch + 2 }
}

fn Scale.percent(self, quarter_tones: Int) -> F64 {
  100.0 * F64(quarter_tones) / F64(@high - @low + 1)
}

// Marks each C, and has the bars as its children.
pub view Ruler(scale: Scale, label: Str, children: view()) {
  <div class="ruler" role="img" aria-label={label}>
    for pitch in scale.low..scale.high if Pitch.of(pitch) is not none and pitch % octave_size == 0 {
      <span class="octave" style.left="{scale.percent(pitch - scale.low)}%">
        {note.plain(pitch).name(naming.chosen)}
      </span>
    }
    children()
  </div>
}

pub view Bar(scale: Scale, low: Int, high: Int, kind: Literal) {
  <span
    class="bar {kind}"
    style.left="{scale.percent(low - scale.low)}%"
    style.width="{scale.percent(high - low + 1)}%"
  ></span>
}

pub view VoiceBars(scale: Scale, range: Range, comfortable: Range) {
  <Bar scale={scale} low={range.low.pitch} high={range.high.pitch} kind="reach"/>
  <Bar scale={scale} low={comfortable.low.pitch} high={comfortable.high.pitch} kind="comfortable"/>
}
