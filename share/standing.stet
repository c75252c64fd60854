// Accepting the rules' ending for a case. The page shows what the case would become by the same
// function that the server saves it by.
import ./impact { Trail }
import ./replay { Ending, Script, Totals }

// A case, and the ending and the totals that its author was shown for it.
pub data Standing { script: Script, ending: Ending, totals: Totals = Map() }

pub fn Standing.of(script: Script, trail: Trail) -> Standing {
  Standing { script, ending: trail.ending, totals: trail.totals }
}

// What the case becomes if its author accepts this ending and these totals. It's none if the case
// stops early.
pub fn Standing.accepted(self) -> Script? {
  :reached(name) = @ending else return none
  @script.accepting(name, @totals)
}
