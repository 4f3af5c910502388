// Counts requests between the server's own counts, since one that gets no answer is used too.
import ./quota { RequestCount }

// `window` is the longest reset that the server has given. With no count, nothing is held up.
pub type Tally {
  pub readonly left: Int = 0,
  pub readonly limit: Int? = none,
  pub readonly resets_at: MonotonicTime = MonotonicTime.distant_past(),
  window: Duration = 0s,
}

pub fn new() -> Tally { Tally {} }

// Takes what a reply says. Whatever that leaves out stays as it was.
pub fn Tally.heed(edit self, count: RequestCount, now: MonotonicTime) {
  claim @left == (count.remaining else old @left) and @limit == (count.limit else old @limit)
  claim if count.remaining is not none and count.reset is some(reset) {
    @resets_at >= now + reset
  } else {
    @resets_at == old @resets_at
  }

  @limit = count.limit else @limit
  @left = count.remaining else return
  reset = max(count.reset else return, quota.shortest_wait)
  @resets_at = now + reset
  @window = max(@window, reset)
}

// Counts a request. After a reset it's from a full burst, whose own reset isn't known yet.
pub fn Tally.use_one(edit self, now: MonotonicTime) {
  claim if now < old @resets_at {
    @resets_at == old @resets_at and @left == max(old @left - 1, 0)
  }

  if now >= @resets_at { (@left, @resets_at) = (@limit else 0, now + @window) }
  @left = if @left > 0 { @left - 1 } else { 0 }
}

// Returns how long it is until a request may be made.
pub fn Tally.wait_left(self, now: MonotonicTime) -> Duration {
  claim @left > 0 or now + result >= @resets_at
  claim result == 0s or (@left <= 0 and now + result == @resets_at)

  if @left > 0 { 0s } else { max(@resets_at - now, 0s) }
}

// Asking may use up a smaller burst, so that no upload would ever get a turn.
pub fn Tally.has_too_few(self) -> Bool { @limit is some(limit) and limit < 2 }
