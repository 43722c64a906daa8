// Which moment of the voyage is on show.
import ./desk
import ./frames
import ./ticks

const milliseconds_per_tick = 32.0

// Until a moment is chosen, the view follows the limit wherever a change moves it.
var chosen: Int? = none
pub var is_playing = false

pub live last_tick = ticks.last(desk.plan)

pub live limit_tick = if desk.outcome is :offered(offer) {
  ticks.of_stage(offer, offer.limiting_stage())
} else {
  0
}

pub live tick = if desk.outcome is :offered(_) {
  min(@chosen else @limit_tick, @last_tick)
} else {
  0
}

pub live frame = match desk.outcome {
  :offered(offer) => frames.at_tick(desk.plan, offer, @tick)
  :refused(_) => frames.waiting(desk.plan)
}

pub live stage = ticks.stage_ahead(@tick)

live route = desk.plan.calls.map(call => call.port)

pub fn show(wanted: Int) {
  @is_playing = false
  @chosen = wanted.clamp(0, @last_tick)
}

pub fn show_limit() {
  @is_playing = false
  @chosen = none
}

pub fn step_back() { show(ticks.step_back(@tick)) }
pub fn step_on() { show(ticks.step_on(@tick)) }
pub fn pause() { @is_playing = false }

pub fn play() {
  if @chosen is none or @tick == @last_tick { @chosen = 0 }
  @is_playing = true
}

task sail {
  run while @is_playing

  var position = F64(@tick)
  var last_frame = await Window.next_frame()
  while @tick < @last_tick and desk.outcome is :offered(_) {
    now = await Window.next_frame()

    // A hidden tab gets no frames, and shouldn't jump ahead when it's shown again.
    position += min(now - last_frame, 100.0) / milliseconds_per_tick
    last_frame = now
    @chosen = position.to_int_clamped(0, @last_tick)
  }

  @is_playing = false
}

// A moment of one route means nothing on another.
task follow_route {
  restart on @route

  show_limit()
}
