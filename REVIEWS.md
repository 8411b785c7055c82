# Reviews

## 2027-01-08, of commit 8075a75

This looked where the review below didn't: phones, the diagram, copies, accounts and many residents at once. It found four more bugs, all in the page. I saw no wrong dry period on the board, and no leak of a draft. The code hasn't changed since that review, so its two bugs still stand.

### Bugs

**1. On a phone, residents can't read why a job was called off.**
- Input: publish a one-day job, and cancel it with the reason "The parts are late. The work will now be done on Friday 15 January, at the same times." Open the board in Chromium, 390 pixels wide.
- Right answer: the whole reason. NOTES.md says that the job is "listed as called off, with the reason", and the supervisor is told that "residents will read your reason".
- What it did: it showed one line, "Was Mon 11 Jan, 08:00 to 14:00. The parts are late. The w…". There's nothing to press or scroll, and no other public screen has the reason. For an overnight job, even "The parts are late." is cut to "The parts are…". At 1,400 pixels both are whole. The list of people cuts a long email address's line in the same way, and its buttons run off the edge.

**2. A new job that began as a copy is lost if the original is deleted.**
- Input: in the network of src/village.tests, draft "Leak", which closes V5 and has some advice. Pam presses "Copy to a new draft", changes the title and the end time, and presses V3 and V4. Before she saves, Piet deletes "Leak".
- Right answer: her form stays, and she can save it. The ticket says that a copy is another job, and NOTES.md that one which a planner is writing "is kept on their device until they save it, cancel or sign out".
- What it did: within three seconds her form gave way to "That job has been deleted." Under that are her title and end time, with only a Discard button. The valves that she chose, the dates and the advice are gone, and neither a reload nor "New job" brings them back.

**3. The diagram draws a valve between two streets that it doesn't join, and puts one valve under another.**
- Input: add Dam, and Main Road from it by V1. Add Street 1 to Street 14 in order, each piped from Main Road, by V2 to V15. Move nothing, and open "New job".
- Right answer: each valve is seen on its own pipe, and pressing it closes that valve. SPEC.md has the app diagram the network, and README.md has planners draft jobs by pressing its valves.
- What it did: Street 12's pipe runs straight behind Street 1 and Street 4, so the four look like a chain, with V13 between Street 1 and Street 4. No pipe joins those two, and closing V13 dries only Street 12. V5 covers half of V15, and a click on the middle of V15 closed V5, which dries Street 4 and not Street 14. The list of streets under the diagram is right for what was closed, and places can be dragged apart.

**4. The list of jobs counts a waiting amendment as a draft to review, but can't find it.**
- Input: have three drafts and 42 published jobs, and save an amendment to one of the last to start. As a supervisor, open Jobs, and filter Status by Draft.
- Right answer: four rows. NOTES.md says that a waiting amendment "counts as a draft there", and the screen says "Drafts to review: 4".
- What it did: it listed the three drafts. Searching for "draft" gives the same three, and "Amendment waiting", which the row shows, finds nothing. With no filter the job isn't on the first page, so the supervisor has to read through the published jobs for its badge.

### For the owner to decide
I saw each of these. The first two follow from NOTES.md, but could hurt someone.
- **An extension for a job that's overrunning vanishes when the planned end comes.** A supervisor was reading the preview of four more hours as the job ended. The dialog closed without a word, the job said "Finished", and its history had no trace of the amendment. The board no longer had the streets as dry, and nobody was mailed.
- **Cancelling a job can leave a shutoff that no supervisor was shown.** With a job on V1 and V2 published, jobs on V3 and on V4 for the same hours each had an empty preview. Once the first was cancelled, the other two kept Church Street dry. The board was right, but its follower got no mail, and the only job that they'd been mailed about was now called off.
- **A third draft hides the clash of two others.** A draft on V3 warned that one on V4 would dry two streets with it. Once a third draft closed both valves for those hours, the warning went, and its screen said only "No street goes dry because of this job."
- **Joining from "Follow this street" doesn't follow it.** After the code is entered, the street's page comes back with the same button, and nothing says to press it again.
- **Open street pages keep the server busy.** With 1,000 streets and 120 jobs, 100 idle pages on different streets took over 2 of this machine's 8 cores, and 300 took 6. Both saw a new job within 3 seconds. With 800, about a tenth of their refreshes got a 503, and the last saw it after 45 seconds. A script played the pages, by the requests that Chromium makes.
- **Going back to older data gives a reference out again.** Started on a copy from before J1002 was published, the server gave J1002 to another job. The ticket says that one is never used again, and README.md doesn't warn of this for backups.

### What I tried
All of it was on the built server, with a mail relay of my own, and with Chromium for the page.
- **Screens:** the main ones at a phone's width, both preview dialogs upright and on their side, a job's screen in dark mode, long unbroken titles, dragging a place, Enter in the valve picker, a six-digit year, and addresses that aren't a street's.
- **Accounts:** a planner who is demoted or disabled with a draft on screen, a session that ends in the middle of a form, Back after signing out, a double click on "Make supervisor", joining with an address that's invited or taken, and the cache headers of signed-in pages.
- **Mail:** followers whose addresses have an apostrophe, a plus, capitals or an accented domain, and a SITE_URL that ends in a slash.
- **Not tried:** out/backup and the Dockerfile. `stet release` passed, but this machine lacks Stet's extra tools, so the release wasn't verified and out/backup wasn't made.

## 2027-01-08, of commit 40ffca8

Two bugs, neither of them grave. I saw no wrong dry period, no leak of a draft, and no reference that was shared or changed.

### Bugs

**1. A planner who is beaten to an amendment isn't shown the other's valves, and can drop one unseen.**
- Input: in the network of src/village.tests, publish "Leak", which closes V5. Pam opens Amend, presses V1, and gives the reason "Rain". Before she saves, Piet saves an amendment that closes V5 and V4. Pam presses "Save amendment".
- Right answer: she's refused, and sees that the saved amendment closes V5 and V4. NOTES.md says that "a planner who was writing one is shown what the other has saved". She is shown the other's end date and reason if those clash.
- What it did: she's refused, but all that it says of the valves is "Plan valves: This changed while you were editing", with "Keep mine" and "Use theirs". The chosen valves are still V5 and V1, and the diagram shows V4 open. After "Keep mine" and another save, the amendment closes V5 and V1. Piet's V4 is gone, and she never saw it. Two planners who edit one draft's valves get the same bare question.

**2. The list's search can't find J2027 without the J, since it also searches a date that isn't shown.**
- Input: publish 1,100 jobs that start in 2027, about four a day, and search the list of jobs for "2027".
- Right answer: J2027 alone, as "2026" finds J2026 and "2028" finds J2028. The ticket and NOTES.md say that the search finds a reference "with or without the J", and no other row shows 2027 anywhere.
- What it did: it listed all 1,100 jobs on 44 pages, starting from J1001. Three jobs are enough to see it: "2027" finds them all, when it should find none. Yet "Tue 2 Mar" and "09:00", which a row does show, find nothing.

### For the owner to decide
I saw each of these. The first five follow from NOTES.md, but could hurt someone.
- **New advice is mailed to nobody.** An amendment changed only "Tanker at the clinic" to "Boil your water afterwards". The follower, who had been mailed the first, got nothing.
- **A street that leaves the board takes its shutoff with it, and its followers aren't told.** Once Aloe Street was made a junction, its follower got no mail, it left their list, and its page said "We don't have that street."
- **Renaming streets moves a shutoff with no warning or mail.** After a planner swapped the names of Aloe Street and Church Street, the board gave Church Street the shutoff, and Aloe Street none.
- **A copy of an old job can close another pipe.** V10 was removed after its job was cancelled, and the tag went to the pipe of a new street. A copy of the job then cut that street off. The preview does list the street.
- **A preview of over 2 MB can be read but not published.** With 1,000 streets and 70 overlaps, the answer was "the request is too large", which doesn't say to split the job.
- **A valve that's typed but not picked is dropped without a word.** With V3 chosen, type "V4" in "Valves to close" and press "Save draft". The draft closes only V3. The network's "Piped from" does accept a name that's only typed.
- **Alerts can be slow.** One waited 4 minutes behind 1,000 that the relay refused with 550, and 70 seconds behind 3,000 of which a tenth were refused. With none refused, 1,000 alerts took 30 seconds in a town of 1,000 streets and 120 jobs, and a minute with 5,000 streets and 60 jobs. None that the relay would take was lost.

### What I tried
- **The built server, with a mail relay of my own:** a visitor and a resident calling staff's queries; 30 jobs published at once, each twice; a kill during 200 publishes, and then the same requests again; a second server on the same data; a data file cut short; and data that commit 7fa4148 saved. The references stayed distinct and without gaps, and the file that had lost writes was refused.
- **Odd input:** control characters, emoji at each length limit, and text that looks like mail syntax, in titles, advice, reasons and names; the years 0 and 9999; and street searches with curly apostrophes, accents and invisible characters.
- **Scenes:** cancelling a draft as it's published; editing a draft or an amendment as it's edited, published or discarded; a form that's reloaded or left overnight; a street's page that stays open through a restart; what a visitor's tab receives while a draft is saved; and inviting someone who has an account.
- **Size, in Chromium:** 5,000 streets with 60 jobs, and 1,000 streets with a year of 1,000 past jobs. For the second, a build without the checks on past dates wrote the data, and the committed one served it. No screen was busy for over 4 seconds, and the list of jobs took up to 22 seconds to fill in.
