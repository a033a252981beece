// A token bucket on a clock of whole nanoseconds. It counts billionths of a token, so a rate of n
// tokens a second adds exactly n of those each nanosecond. A wait ends on a tick, and what's
// refilled meanwhile is kept, as far as the burst has room for it.

pub const parts_per_token = 1_000_000_000

pub type Nanoseconds = Int where it >= 0
pub type Tokens = Int where it >= 0
pub type Positive = Int where it >= 1

// `rate` is in tokens a second, and `burst` in tokens.
pub data Limit { rate: Positive, burst: Positive }

// The submission could only leave after the last nanosecond that an Int can count.
pub data ClockOverflow {}

// Ticks fall at every multiple of `tick` nanoseconds. `level` is what the bucket held at
// `last_debit`, in billionths of a token.
pub type Bucket {
  pub readonly limit: Limit,
  pub readonly tick: Positive,
  pub readonly level: i128,
  pub readonly last_debit: Nanoseconds,
}
  // A bucket never holds more tokens than its burst, or fewer than zero.
  claim 0 <= @level <= @limit.burst * parts_per_token

pub fn Bucket.full(limit: Limit, tick: Positive) -> Bucket {
  claim result.limit == limit and result.tick == tick and result.last_debit == 0
  claim result.level == limit.burst * parts_per_token

  Bucket { limit, tick, level: parts(limit.burst), last_debit: 0 }
}

// What the bucket will hold at `time`, if nothing is taken before then.
pub spec fn Bucket.level_at(self, time: Int) -> Int {
  min(@level + @limit.rate * (time - @last_debit), @limit.burst * parts_per_token)
}

// Whether a submission is looked at, at `time`. That happens as it arrives, and on every tick.
pub spec fn is_chance(tick: Positive, arrival: Int, time: Int) -> Bool {
  time == arrival or time % tick == 0
}

// Whether a submission could leave at `time`: it has arrived, it's next, its tokens are there, and
// that's one of its chances.
pub spec fn Bucket.can_pay(self, cost: Int, arrival: Int, time: Int) -> Bool {
  time >= arrival
    and time >= @last_debit
    and @level_at(time) >= cost * parts_per_token
    and is_chance(@tick, arrival, time)
}

// Whether a submission couldn't leave at any time that an Int can count.
pub spec fn Bucket.can_never_pay(self, cost: Int, arrival: Int) -> Bool {
  every time in 0..=Int.max_value() { not @can_pay(cost, arrival, time) }
}

// Takes `cost` tokens as early as it can, and returns that time.
pub fn Bucket.debit(edit self, cost: Tokens, arrival: Nanoseconds) -> Nanoseconds {
  proved require cost <= @limit.burst

  claim @limit == old @limit and @tick == old @tick
  claim if succeeds { (old self).can_pay(cost, arrival, result) }
  claim if succeeds {
    every earlier in 0..result { not (old self).can_pay(cost, arrival, earlier) }
  }

  claim if succeeds {
    @last_debit == result and @level == (old self).level_at(result) - cost * parts_per_token
  }

  claim if fails { self == old self and @can_never_pay(cost, arrival) }

  rate = i128(@limit.rate)
  missing = max(parts(cost) - @level, 0)
  refilled = @last_debit + (missing + rate - 1) / rate
  time = if refilled <= arrival { arrival } else { @first_tick_from(refilled) }

  @level = min(@level + rate * (time - @last_debit), parts(@limit.burst)) - parts(cost)
  @last_debit = time
  time
}

fn Bucket.first_tick_from(self, time: i128) -> Nanoseconds {
  tick = i128(@tick)
  Nanoseconds.of((time + tick - 1) / tick * tick) else fail ClockOverflow {}
}

fn parts(tokens: Tokens) -> i128 { i128(tokens) * parts_per_token }
