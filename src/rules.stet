// The rules as they are today. proposals.stet is the only way to change them.
import server/backend { User }
import ../share/rulebook { Rule }
import ./state { colleague, State }

export query list(user: User, db: State) -> List<Rule> {
  db.rulebook(colleague(user)).map((trigger, outcome) => Rule { trigger, outcome })
}
