# Notes

## Rules that must always hold
Who may do what:

| | Waiting | Support | Engineer | Admin |
|-|-|-|-|-|
| Read the rules, cases, changes, discussions and records | no | yes | yes | yes |
| Save cases of their own, and comment | no | yes | yes | yes |
| Add states, events and actions, and propose and save changes to rules | no | no | yes | yes |
| Take over the case of someone who has left | no | yes | no | no |
| Let people in, give roles, see email addresses, load the example | no | no | no | yes |

- A state and an event have at most one outcome. A case follows the rules exactly, and stops at the first one that's missing. Nothing is guessed.
- A case agrees exactly when the rules take it through every event to its expected state, and keep all its promises. Only the steps that it really follows are counted. One that stops early never agrees, even in the state that it expects, and its promises are neither kept nor unkept.
- A disagreement is listed until the rules or the case change. Nobody can dismiss it.
- Nobody changes or deletes someone else's case, not even a colleague in support. So no engineer can change the ending that it expects, or any of its promises.
- Once its author has left, someone in support may take a case over, which changes only its author. Someone has left if their account is disabled, or they've been put back to waiting.
- Accepting the rules' endings, for one case or for several that are ticked, accepts all of them or none. Each becomes just what was shown, and then agrees: it expects the state that it reaches, and each unkept promise becomes exactly its real total. No kept promise, rule, history entry or other case changes. If one has been deleted since it was shown, or its start, events, expected ending, promises, ending or totals have changed, the person is asked to look again. A new title or story doesn't stop them, and nor does a change to an unticked case.
- No rule changes unless every saved case has been replayed, and the engineer was shown the result, with each case that it breaks and each total that it changes. Nothing is saved if the rules that it changes, or the endings, promises or totals of the cases that it affects, have changed since. Other changes don't stop it, so the history can have a path that the engineer never saw.
- Only its author edits or saves a proposal. An admin can also withdraw it.
- Every change to the rules is in the history, with who saved it, why, and what it did to the cases. The history is never rewritten. It keeps a rule's actions, and a case's title, paths, promises and totals, as they were, even once the case is edited or deleted.
- No case, proposal or discussion disappears without a record, and a record never changes. Nobody can edit, save, take over, comment on, restore or remove one, and it has no effect on any replay, count or rule.
- Every state, event and action that a rule, a saved case or an open proposal names exists. Any other can be removed, and the history and the records go on showing its name.
- A state, an event or an action is never renamed, since that would change what cases expect. An engineer can edit the note on what it means.
- Nobody writes in someone else's name.
- Every link in the navigation bar leads to its own screen, by pointer or keyboard, at any width. Nothing in the bar overlaps or is out of reach, for any role, from 320 pixels up.
- Every state, event and action in the grid of rules can be read in full.
- People who haven't been let in can't use up the server's memory.

## Other rules that a user would notice
**The glossary and the rules**
- No two states, events or actions share a name. Capitals, extra spaces and most invisible characters, such as a zero-width space, don't make a new name. Some blank characters do, such as U+2800, and so do letters that only look alike, such as a Latin and a Cyrillic A.
- "Stays as it is" is an outcome that has to be recorded like any other.
- An outcome has any number of different actions, in no order. Changing only those is a change to the rule. Nothing is inferred from a note.
- Actions are shown in the glossary's order, wherever an outcome, a total or a promise is. Any that have left the glossary come last.

**Cases**
- A case has from 1 to 40 events.
- A case may make one promise for each action, in no order: "at least once", or "exactly N times" for N from 0 to 40. Exactly 0 reads "never". An action with no promise doesn't affect the verdict.
- A case's page and its editor show each total that's above 0 or promised, marked "so far" if the case stops early. Wherever a disagreement is explained, each unkept promise is shown beside the real total.
- A case that's being written or edited is kept on the device with its promises, for that account, until it's saved or canceled.
- An author is offered the rules' ending on the page of any case of theirs that disagrees, even if only a promise is wrong. A saved change's page, and never a proposal's, also has "Accept the new endings" if the change marked a case of theirs Broken that disagrees today. That lists all such cases, by today's rules and as they are now, with what each expects and promises now and would afterward. Their own begin ticked, and other people's name their authors and can't be ticked. It says how many of the change's broken cases would remain unsettled, because they're unticked, stop early or are someone else's. Each ticked case gets the same note in its discussion as if it had been accepted singly.

**Changes**
- Any colleague can try another outcome for a rule and see the replay, which saves nothing.
- In the form that changes a rule, whatever the engineer hasn't touched follows the rule as it stands, in the proposal that they've chosen or else today. That goes for each action by itself. When someone picks another next state, the form points out any note and actions that are carried over. When they change the actions and not the next state, it points out a note that's carried over, and suggests a title such as “Payment succeeds” in Canceled: change its actions.
- A proposal can change several rules, which are saved together. It's always compared with today's rules and cases. It may be saved even if it breaks a case.
- A replay shows the totals that change, promised or not, and the promises that would be unkept.

**Records**
- The link to a deleted case or a withdrawn proposal opens its record, as the confirmation says beforehand. That has who removed it and when, its discussion, and what it last was: a case's title, story, start, events, expected ending and promises, or a proposal's title, reason, author, outcomes, notes and actions, without any edits that were taken back. It has no path, totals, verdict, replay or number in the history. Cases and Changes lead to the lists of records, with the latest first, and a rule's screen links to the withdrawn proposals for that rule.
