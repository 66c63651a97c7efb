// An audition, apart from its rounds.
import ./setup { Setup }

pub data Audition { setup: Setup }
