// A cooler's readings, on the timeline's axis.
import ../chart/axis { Axis }
import ../chart/curves { Curve }
import ../desk
import ../text/clock
import ../text/words
import ./track { Track }

pub view CoolerRow(curve: Curve, scale: Axis) {
  live heights = curve.scale()
  live labeled = curve.labeled((scale.until() - scale.from) / 18)

  <div class="line cooler">
    <div class="label">
      <b>{curve.cooler}</b>
      <small>{curve.samples.size.with_noun("reading", "readings")}</small>
    </div>
    <Track class="plot">
      <svg viewBox="0 0 100 100" preserveAspectRatio="none" aria-hidden="true">
        if curve.range is some(range) and not curve.samples.is_empty() {
          top = @heights.depth(range.high)
          <rect
            class="in_range"
            x="0"
            y={top}
            width="100"
            height={@heights.depth(range.low) - top}
          />
        }
        for i, to in curve.samples key i {
          from = curve.samples.get(i - 1) else continue
          <line
            class.too-long={to.at - from.at > desk.book.max_interval}
            x1={scale.offset(from.at)}
            y1={@heights.depth(from.degrees)}
            x2={scale.offset(to.at)}
            y2={@heights.depth(to.degrees)}
          />
        }
      </svg>
      for sample in curve.samples key sample.at {
        text = "{clock.time(sample.at)}: {words.temperature(sample.degrees)}"
        <span
          class="sample"
          class.warm={curve.fault(sample) is some(:warm)}
          class.too_cold={curve.fault(sample) is some(:too_cold)}
          style.left="{scale.offset(sample.at)}%"
          style.top="{@heights.depth(sample.degrees)}%"
          role="img"
          aria-label={text}
          data-tip={text}
        >
          if @labeled.has(sample) { <small>{words.number(sample.degrees)}</small> }
        </span>
      }
    </Track>
    if curve.range is some(range) { <small class="range">"for {words.range(range)}"</small> }
  </div>
}
