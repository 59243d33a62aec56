// The frame of a chart whose height runs from 0% to 100%. Its labels are HTML, so that they keep
// their size as the drawing stretches.

// `at` is a percentage of the width.
pub data Tick { at: F64, label: Text }

pub view Plot(label: Str, ticks: List<Tick>, children: view()) {
  <div class="plot" role="img" aria-label={label}>
    for percent in [0, 25, 50, 75, 100] {
      <div class="level" style.bottom="{percent}%"><span>"{percent}%"</span></div>
    }
    for i, tick in ticks key i {
      <span class="tick" style.left="{tick.at}%">{tick.label}</span>
    }
    children()
  </div>
}
