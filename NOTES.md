# Notes

## Open questions about the spec
None.

## Rules that must always hold
Who may do what:

| | Waiting | Support | Engineer | Admin |
|-|-|-|-|-|
| Read the rules, cases, changes, discussions and records | no | yes | yes | yes |
| Save cases of their own, and comment | no | yes | yes | yes |
| Add states, events and actions, and propose and save changes to rules | no | no | yes | yes |
| Take over the case of someone who has left | no | yes | no | no |
| Let people in, give roles, see email addresses, load the example | no | no | no | yes |

- A state and an event have at most one outcome.
- A case follows the rules exactly, and stops at the first one that's missing. Nothing is guessed.
- A case agrees exactly when the rules take it through every event to its expected state, and keep all its promises. Only the steps that it really follows are counted.
- A case that stops early never counts as agreeing, even if it stops in the state that it expects. Its promises are neither kept nor unkept.
- Nobody changes or deletes someone else's case, not even a colleague in support. So no engineer can change the ending that it expects, or add, change or remove one of its promises.
- Accepting a change's new endings accepts every ticked case or none. Each becomes just what was shown, and then agrees. No rule, history entry or other case changes.
- Once its author has left, someone in support may take a case over, which changes only its author. An engineer or an admin may not.
- A disagreement is listed until the rules or the case change. Nobody can dismiss it.
- No rule changes unless every saved case has been replayed, and the engineer was shown the result. If that result is out of date, nothing is saved.
- No save changes a case's totals or breaks its promise unless the engineer was shown that.
- Only its author edits or saves a proposal. An admin can also withdraw it.
- No case, proposal or discussion disappears without a record, and a record never changes. Nobody can edit, save, take over, comment on, restore or remove one.
- A deleted case or a withdrawn proposal has no effect on any replay, count or rule.
- Every change to the rules is in the history, with who saved it, why, and what it did to the cases. The history is never rewritten.
- Every state, event and action that a rule, a saved case or an open proposal names exists.
- A state, an event or an action is never renamed, since that would change what cases expect. An engineer can edit the note on what it means.
- Nobody writes in someone else's name.
- Every link in the navigation bar leads to its own screen, by pointer or keyboard, at any width. Nothing in the bar overlaps or is out of reach, for any role, from 320 pixels up.
- Every state, event and action in the grid of rules can be read in full.
- People who haven't been let in can't use up the server's memory.

## Other rules that a user would notice
- Anyone can create an account, and then sees nothing until an admin gives them a role. Until then, or while signed out, their requests may have 32 KiB each, and a larger one is refused unread, except by the health check. So is a waiting account's that doesn't state its size.
- Admins are trusted with accounts. One can put an author back to waiting, and take over their case from a second account in support. The case's discussion shows that, even once it's deleted.
- Two people may have the same name, and only an admin sees their addresses.
- No two states, events or actions share a name, whatever its capitals, spacing or invisible characters. Letters that only look alike, such as a Latin and a Cyrillic A, make different names. Any of them can be removed while no rule, saved case or open proposal names it. The history and the records go on showing its name.
- "Stays as it is" is an outcome that has to be recorded like any other.
- An outcome has any number of different actions, in no order. Changing only those is a change to the rule. Nothing is inferred from a note.
- Actions are shown in the glossary's order, wherever an outcome, a total or a promise is. Any that have left the glossary come last.
- A case has from 1 to 40 events.
- A case's total for an action is the number of its steps whose rule has that action. Its page and its editor show each total that's above 0 or promised, marked "so far" if the case stops early.
- A case may make one promise for each action, in no order: "at least once", or "exactly N times" for N from 0 to 40. Exactly 0 reads "never". An action with no promise doesn't affect the verdict.
- Wherever a disagreement is explained, each unkept promise is shown beside the real total.
- Accepting the rules' ending also turns each unkept promise into exactly its real total, and leaves the others. The author sees that beforehand. It's offered even if only a promise is wrong, and refused if the case, its ending or any of its totals has changed since it was shown.
- A saved change's page has "Accept the new endings" for anyone with a case of their own that the change marked Broken, and that disagrees today. A proposal or a withdrawn one never has it.
- That button lists the change's broken cases that disagree today, with what each expects and promises now and would afterward. It goes by today's rules and each case as it is now, and leaves out those that have been deleted, agree again or stop early. The person's own cases begin ticked. Other people's are listed with their authors, and can't be ticked.
- The list says how many of the change's broken cases would remain unsettled: those that are unticked, stop early or are someone else's.
- Confirming gives each ticked case the same result and note as accepting it singly. If one has been deleted since it was shown, or its start, events, expected ending, promises, ending or totals have changed, nothing is accepted and the person is asked to look again. A new title or story doesn't stop it, and nor does a change to an unticked case.
- A case that's being written or edited is kept on the device with its promises, for that account, until it's saved or canceled.
- In the form that changes a rule, whatever the engineer hasn't touched follows the rule as it stands, in the proposal that they've chosen or else today. That goes for each action by itself. When someone picks another next state, the form points out any note and actions that are carried over. When they change the actions and not the next state, it points out a note that's carried over, and suggests a title such as “Payment succeeds” in Canceled: change its actions.
- A proposal can change several rules, which are saved together. It's always compared with today's rules and cases, and can't be saved if it changes nothing.
- Any colleague can try another outcome for a rule and see the replay, which saves nothing.
- A save is stopped if the rules that it changes, or the endings, promises or totals of the cases that it affects, have changed since they were shown. Other changes don't stop it, so the history can have a path that the engineer never saw.
- A change that breaks a case may be saved, once the engineer has been shown which cases it breaks.
- A replay lists a case if its path, its ending or any of its totals would change, promised or not. It shows the totals that change, and the promises that would be unkept.
- A listed case gets the first label that fits: *Broken* if it agreed and no longer does, *Repaired* if it now agrees, *Still unsettled* if it reaches another state or stops differently, *Different actions* if a total changes, and otherwise *New path*. Stopping at the same missing rule counts as the same ending.
- Each edit to a case's start, events, expected ending or promises is noted in its discussion, and so is a takeover. The note has what the promises were and became.
- The history keeps a rule's actions, and a case's title, paths, promises and totals, as they were, even once the case is edited or deleted.
- Comments can't be edited or removed.
- A deleted case's link opens its record: its title, story, start, events, expected ending and promises as they last were, who deleted it and when, and its discussion. It has no path, totals or verdict. Cases leads to a list of them, with the latest deletion first.
- A withdrawn proposal's link opens its record: its title, reason, author, outcomes, notes and actions as they last were, without any edits that were taken back, who withdrew it and when, and its discussion. It has no replay, and no number in the history. Changes lists them, with the latest withdrawal first, and a rule's screen links to those for that rule.
- The confirmation before deleting or withdrawing says that a record stays. What was deleted or withdrawn before records were kept stays gone.
- Someone "has left" if their account is disabled, or they've been put back to waiting.
- The example can only be loaded while there are no states, events, actions or history. Its cases belong to the admin who loads it.
