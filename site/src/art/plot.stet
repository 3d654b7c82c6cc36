// The frame of a chart, which runs from 0 up to `top`. What's drawn in it is placed by percentages,
// so the chart stretches to fit any screen while its words and dots keep their size.

pub view Plot(label: Str, top: Int = 100, unit: Str = "%", children: view()) {
  <div class="plot">
    <svg role="img" aria-label={label}>
      for percent in [0, 25, 50, 75, 100] {
        <line class="grid" x1="0" x2="100%" y1="{100 - percent}%" y2="{100 - percent}%"/>
        <text class="tick" x="-8" y="{100 - percent}%" dy="4" text-anchor="end">
          "{(top * percent / 100).with_commas()}{unit}"
        </text>
      }
      children()
    </svg>
  </div>
}

// The coordinates of a point that's so many percent across a plot, or up it.
pub fn across(percent: F64) -> Text { "{percent.to_fixed(1)}%" }

pub fn up(percent: F64) -> Text { "{(100.0 - percent).to_fixed(1)}%" }
