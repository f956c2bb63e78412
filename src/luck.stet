// The streams of random numbers that a race's number seeds. Each has a job of its own, so what's
// drawn from one neither changes another nor says anything about it.
import random

// The hotel's layout, the route, and the leads of a race without form.
pub fn for_race(number: Int) -> random.Rng { random.new(number) }

// The small differences from one knock to the next.
pub fn for_grain(number: Int) -> random.Rng { random.stream(number, 1) }

// The tosses and the upset of a race on form.
pub fn for_form(number: Int) -> random.Rng { random.stream(number, 2) }
