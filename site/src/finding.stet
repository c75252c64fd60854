// Says how a case's ending and totals compare with what customers are told.
import ../../share/impact { Trail }
import ../../share/replay { Script }
import ./marks { describe, StateChip, VerdictBadge }
import ./totals { UnkeptPromises }

// `children` are the buttons for settling it.
pub view Finding(script: Script, trail: Trail, children: view()) {
  <div class="finding">
    <VerdictBadge verdict={script.verdict(trail.ending, trail.totals)}/>
    <p>
      "Customers are told " <StateChip name={script.expected}/>
      match trail.ending {
        :reached(name) if name == script.expected => ", and that's where the rules end."
        :reached(name) => { ", but the rules end in " <StateChip name={name}/> "." }
        :stopped(gap) => ", but there's no rule for {describe(gap)}."
      }
    </p>
    <UnkeptPromises script={script} trail={trail}/>
    children()
  </div>
}
