# Reviews

## 2027-01-08, of commit 40ffca8

Two bugs, neither of them grave. I saw no wrong dry period, no leak of a draft, and no reference that was shared or changed.

### Bugs

**1. A planner who is beaten to an amendment isn't shown the other's valves, and can drop one unseen.**
- Input: in the network of src/village.tests, publish "Leak", which closes V5. Pam opens Amend, presses V1, and gives the reason "Rain". Before she saves, Piet saves an amendment that closes V5 and V4. Pam presses "Save amendment".
- Right answer: she's refused, and sees that the saved amendment closes V5 and V4. NOTES.md says that "a planner who was writing one is shown what the other has saved". She is shown the other's end date and reason if those clash.
- What it did: she's refused, but all that it says of the valves is "Plan valves: This changed while you were editing", with "Keep mine" and "Use theirs". The chosen valves are still V5 and V1, and the diagram shows V4 open. After "Keep mine" and another save, the amendment closes V5 and V1. Piet's V4 is gone, and she never saw it. Two planners who edit one draft's valves get the same bare question.

**2. The list's search can't find J2027 without the J, since it also searches a date that isn't shown.**
- Input: publish 1,100 jobs that start in 2027, about four a day, and search the list of jobs for "2027".
- Right answer: J2027 alone, as "2026" finds J2026 and "2028" finds J2028. The ticket and NOTES.md say that the search finds a reference "with or without the J", and no other row shows 2027 anywhere.
- What it did: it listed all 1,100 jobs on 44 pages, starting from J1001. Three jobs are enough to see it: "2027" finds them all, when it should find none. Yet "Tue 2 Mar" and "09:00", which a row does show, find nothing.

### For the owner to decide
I saw each of these. The first five follow from NOTES.md, but could hurt someone.
- **New advice is mailed to nobody.** An amendment changed only "Tanker at the clinic" to "Boil your water afterwards". The follower, who had been mailed the first, got nothing.
- **A street that leaves the board takes its shutoff with it, and its followers aren't told.** Once Aloe Street was made a junction, its follower got no mail, it left their list, and its page said "We don't have that street."
- **Renaming streets moves a shutoff with no warning or mail.** After a planner swapped the names of Aloe Street and Church Street, the board gave Church Street the shutoff, and Aloe Street none.
- **A copy of an old job can close another pipe.** V10 was removed after its job was cancelled, and the tag went to the pipe of a new street. A copy of the job then cut that street off. The preview does list the street.
- **A preview of over 2 MB can be read but not published.** With 1,000 streets and 70 overlaps, the answer was "the request is too large", which doesn't say to split the job.
- **A valve that's typed but not picked is dropped without a word.** With V3 chosen, type "V4" in "Valves to close" and press "Save draft". The draft closes only V3. The network's "Piped from" does accept a name that's only typed.
- **Alerts can be slow.** One waited 4 minutes behind 1,000 that the relay refused with 550, and 70 seconds behind 3,000 of which a tenth were refused. With none refused, 1,000 alerts took 30 seconds in a town of 1,000 streets and 120 jobs, and a minute with 5,000 streets and 60 jobs. None that the relay would take was lost.

### What I tried
- **The built server, with a mail relay of my own:** a visitor and a resident calling staff's queries; 30 jobs published at once, each twice; a kill during 200 publishes, and then the same requests again; a second server on the same data; a data file cut short; and data that commit 7fa4148 saved. The references stayed distinct and without gaps, and the file that had lost writes was refused.
- **Odd input:** control characters, emoji at each length limit, and text that looks like mail syntax, in titles, advice, reasons and names; the years 0 and 9999; and street searches with curly apostrophes, accents and invisible characters.
- **Scenes:** cancelling a draft as it's published; editing a draft or an amendment as it's edited, published or discarded; a form that's reloaded or left overnight; a street's page that stays open through a restart; what a visitor's tab receives while a draft is saved; and inviting someone who has an account.
- **Size, in Chromium:** 5,000 streets with 60 jobs, and 1,000 streets with a year of 1,000 past jobs. For the second, a build without the checks on past dates wrote the data, and the committed one served it. No screen was busy for over 4 seconds, and the list of jobs took up to 22 seconds to fill in.
