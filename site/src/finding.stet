// Says in a sentence how a case's ending compares with what customers are told.
import ../../share/replay { Ending }
import ./marks { describe, StateChip, VerdictBadge }

// `children` are the buttons for settling it.
pub view Finding(expected: Str, ending: Ending, children: view()) {
  <div class="finding">
    <VerdictBadge verdict={ending.verdict(expected)}/>
    <p>
      "Customers are told " <StateChip name={expected}/>
      match ending {
        :reached(name) if name == expected => ", and that's where the rules end."
        :reached(name) => { ", but the rules end in " <StateChip name={name}/> "." }
        :stopped(gap) => ", but there's no rule for {describe(gap)}."
      }
    </p>
    children()
  </div>
}
