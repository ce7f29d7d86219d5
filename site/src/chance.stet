import random { Rng }

// A number from `low` up to `high`, with each as likely as the next.
pub fn uniform(edit rng: Rng, low: F64, high: F64) -> F64 { low + (high - low) * rng.float() }
