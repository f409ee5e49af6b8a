// Counts out the beats of a dance or a walk. At rest, all of them have been played.
pub helper playhead(
  length: Int,
  pace: Duration,
  starts_playing: Bool,
  is_in_sight: Bool = true,
  on.beat: Int,
) {
  pub var beat = if starts_playing { 0 } else { length }
  pub var is_playing = starts_playing

  pub fn play_from(start: Int) {
    @beat = start
    @is_playing = true
  }

  pub fn toggle() {
    if @beat == length { play_from(0) } else { @is_playing = not @is_playing }
  }

  pub fn seek(target: Int) {
    @beat = target
    @is_playing = false
  }

  pub fn finish() { seek(length) }

  task advance {
    run while @is_playing and is_in_sight

    while @beat < length {
      await sleep(pace)
      @beat += 1
      on.beat(@beat)
    }

    @is_playing = false
  }
}
