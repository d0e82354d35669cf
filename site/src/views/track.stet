import ../playhead

// The part of a timeline's line that runs along the axis. Pressing or dragging there picks a
// minute. The scene's slider does the same for the keyboard.
pub view Track(children: view(), ...div) {
  <div
    class="track"
    role="presentation"
    on.click={playhead.point_at(event)}
    on.pointermove={if event.pressure > 0.0 and not event.touch { playhead.point_at(event) }}
    ...
  >
    children()
  </div>
}
