// What the clerk's six files hold, once they've been read.
import ./decided
import ./decisions { Decision }
import ./places { Nearby }
import ./records { Record }
import ./synonyms { Synonyms }
import ./words { Word }

pub data Inputs {
  claims: List<Record>,
  items: List<Record>,
  synonyms: Synonyms,
  ignored: List<Word>,
  nearby: Nearby,
  decisions: List<Decision>?,  // none if the clerk named no file of them
}

pub fn Inputs.decisions_made(self) -> [Decision] {
  claim if @decisions is some(made) { result == made } else { result.is_empty() }

  @decisions else []
}

// Is true if there's a claim at this position, and no decision has closed it.
pub spec fn Inputs.is_open(self, at: Size) -> Bool {
  at < @claims.size and not decided.closes(@decisions_made(), at)
}
