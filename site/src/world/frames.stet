// Moves the scene on in each frame, at the pace that the visitor has chosen.
part of world

task run {
  var last_frame = (await Window.next_frame()).to_int_clamped()
  loop {
    now = (await Window.next_frame()).to_int_clamped()

    // A hidden tab gets no frames, so a long gap counts as a short one.
    ms = (now - last_frame).clamp(0, 250)
    last_frame = now
    if @pace == :still {
      @scene.follow_posts(ms, @tuning)
    } else {
      @scene.advance(ms * @pace.rate, @tuning)
    }
  }
}

pub fn set_pace(pace: Pace) { @pace = pace }
