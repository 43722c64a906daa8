// Which moment of the voyage is on show.
import ./desk
import ./frames { ticks_per_step }

const milliseconds_per_tick = 32.0

// Until a moment is chosen, the view follows the limit wherever a change moves it.
var chosen: Int? = none
pub var is_playing = false

pub live last_tick = frames.last_tick(desk.plan)

pub live limit_tick = if desk.outcome is :offered(offer) {
  frames.tick_of(offer, offer.limiting_stage())
} else {
  0
}

pub live tick = if desk.outcome is :offered(_) {
  min(@chosen else @limit_tick, @last_tick)
} else {
  0
}

pub live frame = match desk.outcome {
  :offered(offer) => frames.at_tick(desk.plan, offer, @tick)
  :refused(_) => frames.waiting(desk.plan)
}

// The arrival or departure that she's at, or else the one that she's coming to.
pub live stage = frames.stage_after(@tick.ceil_div(ticks_per_step))

live route = desk.plan.calls.map(call => call.port)

pub fn show(wanted: Int) {
  @is_playing = false
  @chosen = wanted.clamp(0, @last_tick)
}

pub fn show_limit() {
  @is_playing = false
  @chosen = none
}

pub fn step_back() { show((@tick - 1).floor_div(ticks_per_step) * ticks_per_step) }

pub fn step_on() { show((@tick / ticks_per_step + 1) * ticks_per_step) }
pub fn pause() { @is_playing = false }

pub fn play() {
  if @chosen is none or @tick == @last_tick { @chosen = 0 }
  @is_playing = true
}

task sail {
  run while @is_playing

  var position = F64(@tick)
  var last_frame = await Window.next_frame()
  while @tick < @last_tick and desk.outcome is :offered(_) {
    now = await Window.next_frame()

    // A hidden tab gets no frames, and shouldn't jump ahead when it's shown again.
    position += min(now - last_frame, 100.0) / milliseconds_per_tick
    last_frame = now
    @chosen = position.to_int_clamped(0, @last_tick)
  }

  @is_playing = false
}

// A moment of one route means nothing on another.
task follow_route {
  restart on @route

  show_limit()
}
