# Reviews

## 2027-01-09, at 3543de4
I read all the code, and tried the page in scenes, and the built server in Chromium. That covered:
- Saving and accepting as the rules or cases change, with double clicks, lost replies and a kill.
- Drafts and the rule's form through Back, a reload, a closed tab and a second tab.
- Unticking across pages and sorting in the list of endings, takeovers, and refusals by role.
- 17 odd names from the glossary through to a saved case, long names, a phone, and random presses.
- Up to 7,000 cases, and 150 changes followed by a restart.

I found no wrong path, total or verdict, no lost data, and no way for an engineer to change someone else's case.

### Bugs, worst first
**1. The Overview link in the navigation bar is dead, and pressing it panics.**
- *Input:* sign in as any colleague, open Rules or any other screen, and press "Overview". Or run:

      stet eval src/main.stet 'tab = with_example().open_tab("/rules"); tab.click(test_tabs.css("nav a:first-child"))'

- *Right answer:* the overview opens. It's where README.md says that disagreements stay in view, and this link carries their count.
- *What it did:* the screen stays as it was, with no message. The scene panics, and Chromium logs an uncaught error: "this link has data that doesn't fit in its address, such as an empty part of its path". The link has no `href` on any screen, so it can't take the keyboard's focus either. The page goes on working, and the "What Happens" logo still leads to the overview.

**2. "Propose this" freezes the tab for up to a minute, at sizes that README.md says the app suits.**
- *Input:* load the example, and save 4,500 cases of Past due, Customer cancels, expecting Canceled, each promising all three actions never. In Chromium, open "Customer cancels" in Past due, pick Leaving, tick the three actions, wait for the replay, and press "Propose this".
- *Right answer:* the proposal opens in a few seconds. README.md says that it suits "a few thousand cases with a few actions each". The server answers for that proposal in 0.05 s, and its page opens in 5 s from the link on Changes.
- *What it did:* it took 61 s, and for 57 of them the tab was frozen. The time grows about as the square of the cases:

  | Cases | With 3 actions and promises | With 10 |
  |-|-|-|
  | 1,000 | 4 s | 10 s |
  | 1,800 | | 36 s |
  | 2,000 | 12 s | |
  | 3,000 | 25 s | |
  | 4,500 | 61 s | |

**3. A blank character still makes a second state with the same name.** This is minor, since it takes an engineer and an unusual character.
- *Input:* in the example, add a state named "Canceled" followed by U+2800, the blank Braille pattern.
- *Right answer:* it's refused, as it is with U+200B. NOTES.md says that no two share a name, "whatever its capitals, spacing or invisible characters".
- *What it did:* it added the state. A proposal to use it for "Retries run out" in Past due reads "was Canceled becomes Canceled", and marks a case Broken with Before, After and "Customers are told" all reading Canceled. It also added U+202E followed by "delecnaC", which is drawn as Canceled, and "Past due" with U+3164 for its space.

### For the owner to decide
README.md or NOTES.md names each of these but the last. I tried them all.
- **Nobody can accept a colleague's endings,** though the ticket gives the button to anyone. An engineer and an admin were both refused. That follows SPEC.md, and is the open question in NOTES.md.
- **An admin can get someone else's expected ending changed.** I put Sam back to waiting, took over and accepted his case from another account in support, and let him in again. The case stays with that account, and its discussion says that Sam "has left".
- **Two people with one name can't be told apart.** An engineer who was invited as "sam" commented "Fine by me" on Sam's case, and it reads as the author's own comment.
- **Letters that look alike make twin names,** as in bug 3. "Canceled" with a Cyrillic с was added.
- **A comment can never be erased,** even one with a real customer's details.
- **A change that affects too many cases can't be saved.** With 7,000 cases of three promises, Save only says "the request is too large".
- **A replay can be saved without being read.** A script fetched one and sent it back. A save also went through after an affected case had gained an event that left its endings and totals as they were.
- **The history's memory only grows.** With 1,000 cases of 40 events, 150 changes that each affected all of them took the server to 1 GB, and it was the same after a restart. That's about 7 MB for each change.

## 2027-01-09, a second review, at b048370
The code hasn't changed since the review above, so its bugs and gaps stand. I read the code, and used the built server and Chromium to look where that review didn't:
- Ten screens and the list of endings at six window sizes, the navigation bar from 320 to 1,100 pixels, and the grid with 60 events or ordinary longer names.
- The case editor against an acceptance or another device's save, dragging repeated events, odd counts, and an ended session.
- The rule's form while the glossary changes, and a comment while its proposal is saved or withdrawn.
- Invitations that meet existing or disabled accounts, two admins demoting each other, and ADMIN_EMAIL at a restart.
- Data that's cut short, damaged, missing, linked or in use. The server refused to start, or else dropped just the cut end and logged that.
- Plain HTTP under a local name, eleven tabs, odd addresses, authors' names in filters, and actions such as `__proto__`.
- Saving and accepting 3,000 cases in the page, where no step took over about 6 s, and 300 open proposals.

I found no wrong path, total or verdict, no saved work lost by the program, and no way to change someone else's case. I couldn't try `--verify`, `stet deploy docker` or out/backup, since their tools aren't installed here.

### Bugs, worst first
**1. The grid of rules cuts off ordinary names, so different rules look the same.**
- *Input:* load the example, and add the events "Customer changes card" and "Customer changes plan". Open Rules in a window 1,920 pixels wide. Then add the states "Awaiting payment review" and "Awaiting payment method", and save a rule in Trial for each new event, one leading to each new state.
- *Right answer:* each row, column and outcome can be told apart. The grid is the reference that SPEC.md asks for, and these names have 21 to 23 of the 40 characters that are allowed.
- *What it did:* both new rows read "Customer changes …". With the eight states, both read "Customer cha…" and both outcomes read "Awaiting payme", so the two rules look identical. The first new column reads "In Awaiting payment", with no sign that it's cut. Four of the example's own seven events are cut too, as in "Customer can…". There's no tooltip, and the columns can't be widened, so the reader has to open each rule.

**2. On a tablet or in a narrow window, pressing "People" signs the admin out.**
- *Input:* load the example as an admin, make the window 820 pixels wide, as on an upright iPad, and press the middle of "People" in the navigation bar.
- *Right answer:* People opens. It's the only link to the screen where an admin lets people in.
- *What it did:* it ended the session, and showed the sign-in form. "Sign out" and the avatar are drawn on top of the link. From 769 to 830 pixels its middle is under "Sign out", from 831 to 839 a press does nothing, and from 840 to 880 it's under the link to the account. The exact widths may depend on the fonts.

**3. The rule's form comes back half filled in, with no notice, once a state has been added.** This is minor, since the form and the replay do show what would be proposed.
- *Input:* in the example, open "Customer cancels" in Past due, pick Paused, and tick Refund. Go to Glossary, add the state "Frozen", and press Back. It's the same after a reload, or if a colleague adds the state.
- *Right answer:* the form has Paused and Refund, as it does if no state is added. Or else it starts afresh, or says what it has lost.
- *What it did:* Refund was still ticked, but the next state had gone back to Canceled, with no message. "Propose this" then proposed Canceled with Refund, which the engineer never chose. There's only a notice if they had also typed some text.

### For the owner to decide
- **Someone who hasn't been let in can make the server use gigabytes.** Anyone can create an account, and a request to accept endings may have 20 MB. Each of a waiting account's was refused, but 24 at once took the server from 33 MB to 2 GB, and 64 to 3.4 GB. It stayed up, and gave the memory back. I didn't try a small machine.
- **A change to only a rule's note still gets the title that the ticket calls useless,** “Payment succeeds” in Canceled → Canceled. The ticket only asked to mend that for a change of actions.
- **A typed reason is dropped without a word** if the engineer sets "Put it in" to one of their proposals, and then back to "A new proposal".
