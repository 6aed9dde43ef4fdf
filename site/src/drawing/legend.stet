// Says what the colors and marks on the drawing mean. It lists only those that can be on it now.
import ../rules/roles { Role }
import ../rules/stack { Outcome }

table roles_in(outcome: Outcome?) -> List<Role> {
  some(:solved(_))       => [:opens, :closes, :unused]
  some(:touching(_))     => [:unused]
  some(:competing(_, _)) => [:first_only, :second_only, :shared]
  some(:broken(_, _))    => [:left_end, :right_end]
  none                   => []
}

table line_for(role: Role) -> Literal {
  :opens  => "M1 7H22M17 3L23 7L17 11"
  :closes => "M23 7H2M7 3L1 7L7 11"
  else    => "M1 7H23"
}

pub view Legend(outcome: Outcome?) {
  <ul class="legend" aria-label="Key">
    for role in roles_in(outcome) key role.name {
      <li class="role-{role.name}">
        <svg viewBox="0 0 24 14" aria-hidden="true"><path class="line" d={line_for(role)}/></svg>
        {role.description}
      </li>
    }
    <li>
      <svg viewBox="0 0 24 14" aria-hidden="true"><path class="bow" d="M7 1L21 13V1L7 13Z"/></svg>
      "Touching"
    </li>
    if outcome is some(:touching(_)) {
      <li class="role-across_gap">
        <svg viewBox="0 0 24 14" aria-hidden="true">
          <circle class="disc" cx="12" cy="7" r="7"/>
        </svg>
        {Role.across_gap.description}
      </li>
    }
    if outcome is some(:solved(_)) { <li><span class="major">"Biggest contributors"</span></li> }
  </ul>
}
