// A cause with its size, which is what findings and pairs are made of.

import ./estimate { Estimate }
import ./suspects { Cause, Suspect }

pub data Explanation { cause: Cause, size: Estimate }

Explanation is Shown {
  fn text(self) -> Text { "{@cause}, of {@size}" }
}

pub fn explanations(causes: [Cause], size: Estimate) -> List<Explanation> {
  causes.map(cause => Explanation { cause, size })
}

// Each explanation in the group is there with all the other causes of its suspect.
pub spec fn keeps_together(group: [Explanation], all: [Suspect]) -> Bool {
  every explanation in group {
    any suspect in all {
      suspect.causes.has(explanation.cause) and lists_all(group, suspect.causes)
    }
  }
}

pub spec fn lists_all(group: [Explanation], causes: [Cause]) -> Bool {
  every cause in causes {
    any explanation in group { explanation.cause == cause }
  }
}
