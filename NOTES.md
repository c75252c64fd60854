# Notes

## Open questions about the spec
1. **May support staff change each other's cases?** The spec only forbids it to engineers. For now nobody may, since a case is its author's word about what customers are told.
2. **What becomes of a case whose author has left?** It could never be settled, so someone in support may take it over. An engineer or an admin may not.
3. **May a change that breaks a case be saved?** The spec says that disagreements stay visible, and not that they're prevented. So it may, once the engineer has been shown which cases it breaks.
4. **May a state or an event be renamed?** Swapping the names of Active and Canceled would change what everyone's cases expect. So for now a name never changes, though an engineer can edit the note on what it means.
5. **Should admins be kept from changing someone else's case?** An admin is also an engineer. One can put an author back to waiting, take over their case from a second account in support, delete it, and let the author in again. No trace is left, because the discussion goes with the case. For now admins are trusted. The alternative is to keep a record of deleted cases, or to need a second admin.
6. **May two people have the same name?** For now they may, and only an admin sees their addresses. So an engineer who joins as "Sam" can't be told from Sam in a discussion, though they can't change Sam's cases. The alternative is to refuse a name that's taken.
7. **Should an objection outlast its proposal?** For now an engineer can withdraw a proposal, which deletes support's comments on it, and then propose the same again. The cases that it breaks are still listed. The alternative is to keep withdrawn proposals.
8. **Should a save be stopped if only a case's path has changed since it was shown?** For now it isn't, as long as the case's endings are the same, so the history can have a path that the engineer never saw. The alternative stops more saves, and sends more with each.

## Rules that must always hold
Who may do what:

| | Waiting | Support | Engineer | Admin |
|-|-|-|-|-|
| Read the rules, cases, changes and discussions | no | yes | yes | yes |
| Save cases of their own, and comment | no | yes | yes | yes |
| Add states and events, and propose and save changes to rules | no | no | yes | yes |
| Take over the case of someone who has left | no | yes | no | no |
| Let people in, give roles, see email addresses, load the example | no | no | no | yes |

- A state and an event have at most one outcome.
- A case follows the rules exactly, and stops at the first one that's missing. Nothing is guessed.
- A case that stops early never counts as agreeing, even if it stops in the state that it expects.
- Nobody changes or deletes someone else's case, so no engineer can change the ending that it expects. Taking a case over changes only its author.
- A disagreement is listed until the rules or the case change. Nobody can dismiss it.
- No rule changes unless every saved case has been replayed, and the engineer was shown the result. If that result is out of date, nothing is saved.
- Only its author edits or saves a proposal. An admin can also withdraw it.
- Every change to the rules is in the history, with who saved it, why, and what it did to the cases. The history is never rewritten.
- Every state and event that a rule, a case or a proposal names exists.
- Nobody writes in someone else's name.

## Other rules that a user would notice
- Anyone can create an account, and then sees nothing until an admin gives them a role.
- No two states or events share a name, whatever its capitals, spacing or invisible characters. Letters that only look alike, such as a Latin and a Cyrillic A, make different names. A state or an event can be removed while no rule, case or proposal names it.
- "Stays as it is" is an outcome that has to be recorded like any other.
- A case has from 1 to 40 events.
- A case that's being written or edited is kept on the device, for that account, until it's saved or canceled.
- In the form that changes a rule, whatever the engineer hasn't touched follows the rule as it stands, in the proposal that they've chosen or else today.
- A proposal can change several rules, which are saved together. It's always compared with today's rules and cases, and can't be saved if it changes nothing.
- Any colleague can try another outcome for a rule and see the replay, which saves nothing.
- A save is stopped if the rules that it changes, or the endings of the cases that it affects, have changed since they were shown. Other changes don't stop it.
- A change *breaks* a case that agreed and no longer does, and *repairs* one that now agrees. It also lists those that still disagree but end differently, and those that reach the same ending by another path.
- Each edit to a case's start, events or expected ending is noted in its discussion, and so is a takeover.
- The history keeps a case's title and paths as they were, even once the case is edited or deleted.
- Comments can't be edited. They go when their case is deleted or their proposal is withdrawn.
- Someone "has left" if their account is disabled, or they've been put back to waiting.
- The example can only be loaded before anything else has been recorded. Its cases belong to the admin who loads it.
