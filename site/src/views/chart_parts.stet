// What a day's chart and the weekend's have in common.
import extra/zoomable { Zoomable }

const room_for_zoom_buttons = 50

// Holds a drawing, and scrolls sideways sooner than shrink the words.
pub view Frame(width: Int, height: Int, label: Str, children: view()) {
  <div class="scroller" role="group" aria-label="The chart’s frame" tabindex="0">
    <Zoomable label="Chart" most={5.0}>
      <svg
        class="weave"
        viewBox="0 0 {width} {height + room_for_zoom_buttons}"
        role="img"
        aria-label={label}
      >
        children()
      </svg>
    </Zoomable>
  </div>
}

pub view LegendRow(label: Str, children: view()) {
  <li><svg viewBox="-16 -12 32 24" aria-hidden="true">children()</svg>{label}</li>
}
