// What the user has chosen about how files are sent.
import backoff { Backoff }

pub type AtLeastOne = Int where it >= 1

// With `resends`, the requests that earlier runs left open are given up, in place of being
// repeated.
pub data Choices { max_batch: AtLeastOne, max_tries: AtLeastOne, resends: Bool }

pub fn Choices.new_tries(self) -> Backoff { Backoff.new(@max_tries, 1s, 1m) }
