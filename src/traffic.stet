// What the service knows about a window of time.
import ./labels { Labels }

pub data Counts { attempts: Int = 0, failures: Int = 0 } where 0 <= failures <= attempts

pub fn Counts.plus(self, other: Counts) -> Counts {
  Counts { attempts: @attempts + other.attempts, failures: @failures + other.failures }
}

pub fn Counts.minus(self, part: Counts) -> Counts {
  Counts { attempts: @attempts - part.attempts, failures: @failures - part.failures }
}

pub fn Counts.failure_rate(self) -> F64 {
  require @attempts > 0

  F64(@failures) / F64(@attempts)
}

// One combination of all five labels. Its `history` is from the same hours of the earlier weeks.
pub data Cell { labels: Labels, window: Counts, history: Counts }
