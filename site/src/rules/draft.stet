// A draft is the rhythm that the player is entering, with all that they've chosen about it.
import json { Json }
import ./rhythm { Ending, max_steps }
import ./song { Tempo }

pub type Steps = List<Bool> where it.size <= max_steps

// Steps that were entered by hand have no tempo of their own.
pub data Draft { steps: Steps, tempo: Tempo?, ending: Ending }
Draft is Json { is_saved = true }

pub const empty_draft = Draft { steps: [], tempo: none, ending: :wander }
