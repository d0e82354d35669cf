// The minute that the timeline marks and the scene shows.
import ./chart/axis { axis_for }
import ./chart/scenes { first_trouble }
import ./desk

// Playing takes about this many ticks, however long the route is.
const ticks_to_play = 200

var chosen: Int? = none
pub var is_playing = false

pub live scale = axis_for(desk.book.entries)
live suggested = first_trouble(desk.trips) else (@scale.from + @scale.until()) / 2
pub live minute = @scale.clamp(@chosen else @suggested)
pub live last_minute = @scale.clamp(@scale.until())

pub fn go_to(time: Int) { (@chosen, @is_playing) = (time, false) }

pub fn point_at(event: PointerEvent) {
  length = @scale.until() - @scale.from
  go_to(@scale.from + (event.x / event.width * F64(length)).round().to_int_clamped(0, length))
}

pub fn play_or_pause() {
  if not @is_playing and (@chosen is none or @minute == @last_minute) { @chosen = @scale.from }
  @is_playing = not @is_playing
}

task play {
  run while @is_playing

  while @minute < @last_minute {
    await sleep(80ms)
    @chosen = @minute + (@scale.until() - @scale.from).ceil_div(ticks_to_play)
  }

  @is_playing = false
}
