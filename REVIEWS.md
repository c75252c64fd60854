# Reviews

## 2027-01-09, at 3543de4
I read all the code, and tried the page in scenes, and the built server in Chromium. That covered:
- Saving and accepting as the rules or cases change, with double clicks, lost replies and a kill.
- Drafts and the rule's form through Back, a reload, a closed tab and a second tab.
- Unticking across pages and sorting in the list of endings, takeovers, and refusals by role.
- 17 odd names from the glossary through to a saved case, long names, a phone, and random presses.
- Up to 7,000 cases, and 150 changes followed by a restart.

I found no wrong path, total or verdict, no lost data, and no way for an engineer to change someone else's case.

### Bugs, worst first
**1. The Overview link in the navigation bar is dead, and pressing it panics.**
- *Input:* sign in as any colleague, open Rules or any other screen, and press "Overview". Or run:

      stet eval src/main.stet 'tab = with_example().open_tab("/rules"); tab.click(test_tabs.css("nav a:first-child"))'

- *Right answer:* the overview opens. It's where README.md says that disagreements stay in view, and this link carries their count.
- *What it did:* the screen stays as it was, with no message. The scene panics, and Chromium logs an uncaught error: "this link has data that doesn't fit in its address, such as an empty part of its path". The link has no `href` on any screen, so it can't take the keyboard's focus either. The page goes on working, and the "What Happens" logo still leads to the overview.

**2. "Propose this" freezes the tab for up to a minute, at sizes that README.md says the app suits.**
- *Input:* load the example, and save 4,500 cases of Past due, Customer cancels, expecting Canceled, each promising all three actions never. In Chromium, open "Customer cancels" in Past due, pick Leaving, tick the three actions, wait for the replay, and press "Propose this".
- *Right answer:* the proposal opens in a few seconds. README.md says that it suits "a few thousand cases with a few actions each". The server answers for that proposal in 0.05 s, and its page opens in 5 s from the link on Changes.
- *What it did:* it took 61 s, and for 57 of them the tab was frozen. The time grows about as the square of the cases:

  | Cases | With 3 actions and promises | With 10 |
  |-|-|-|
  | 1,000 | 4 s | 10 s |
  | 1,800 | | 36 s |
  | 2,000 | 12 s | |
  | 3,000 | 25 s | |
  | 4,500 | 61 s | |

**3. A blank character still makes a second state with the same name.** This is minor, since it takes an engineer and an unusual character.
- *Input:* in the example, add a state named "Canceled" followed by U+2800, the blank Braille pattern.
- *Right answer:* it's refused, as it is with U+200B. NOTES.md says that no two share a name, "whatever its capitals, spacing or invisible characters".
- *What it did:* it added the state. A proposal to use it for "Retries run out" in Past due reads "was Canceled becomes Canceled", and marks a case Broken with Before, After and "Customers are told" all reading Canceled. It also added U+202E followed by "delecnaC", which is drawn as Canceled, and "Past due" with U+3164 for its space.

### For the owner to decide
README.md or NOTES.md names each of these but the last. I tried them all.
- **Nobody can accept a colleague's endings,** though the ticket gives the button to anyone. An engineer and an admin were both refused. That follows SPEC.md, and is the open question in NOTES.md.
- **An admin can get someone else's expected ending changed.** I put Sam back to waiting, took over and accepted his case from another account in support, and let him in again. The case stays with that account, and its discussion says that Sam "has left".
- **Two people with one name can't be told apart.** An engineer who was invited as "sam" commented "Fine by me" on Sam's case, and it reads as the author's own comment.
- **Letters that look alike make twin names,** as in bug 3. "Canceled" with a Cyrillic с was added.
- **A comment can never be erased,** even one with a real customer's details.
- **A change that affects too many cases can't be saved.** With 7,000 cases of three promises, Save only says "the request is too large".
- **A replay can be saved without being read.** A script fetched one and sent it back. A save also went through after an affected case had gained an event that left its endings and totals as they were.
- **The history's memory only grows.** With 1,000 cases of 40 events, 150 changes that each affected all of them took the server to 1 GB, and it was the same after a restart. That's about 7 MB for each change.
