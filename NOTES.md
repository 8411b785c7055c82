# Notes

## Open questions
- Should it take another look if the clock goes back to before the start of a listed period, and the list gains nothing else? For now it does, since "Now, until 14:00" would then read as a period that's still to come.

## Rules that must always hold

### Who may see and do what
- Anyone, signed in or not, can read the outage board and look up a street.
- A resident can also follow streets. Nobody else can see or change which ones.
- I follow a street only because I asked to. Opening a link never does that for me.
- Only planners, supervisors and admins see pipes, valves, drafts and amendments that are waiting.
- Only a planner changes the network, or writes, edits or deletes a draft. They need no supervisor for that.
- Only a planner writes or edits an amendment. A planner or a supervisor can discard it.
- Only a supervisor previews, publishes, finishes or cancels a job, or previews or publishes an amendment.
- An admin can do all that planners and supervisors can. Only an admin sees the list of accounts, invites people and gives out roles.

### What residents are told
- My street is listed as dry exactly when the published jobs, taken together, cut it off from every reservoir.
- Nothing that I can see, and no mail that I get, depends on a draft, or on an amendment that hasn't been published.
- A job that has been cancelled no longer makes my street dry.
- Nothing that I can see, and no mail that I get, depends on a change to the network that's still to be confirmed.

### Writing a job
- A valve that a planner typed or saved is never dropped without someone being shown it.

### Publishing
- A supervisor can only publish a job that they've previewed themselves since it was last edited.
- What's published is just what was previewed, and it's never deleted.
- A published plan only changes by an amendment or an early finish that the supervisor has previewed themselves, and that alters just the coming dry periods that they were shown.
- No published version of a job is lost.
- A job or an amendment whose end has passed can't be published, and nor can an amendment to a job that's over or cancelled.
- A cancelled job stays cancelled, and one that was finished early stays finished.

### References
- No two jobs ever share a reference, and a job's reference never changes.
- The reference that a resident reads is the one that staff see for that job.

### The network
- Every pipe joins two different places that exist, and has a valve with a tag of its own.
- With all valves open, every place has a route to a reservoir. So a street is only ever dry because of a job.
- Every valve that a draft or a published job is still to close exists, and so does every valve of an amendment that's waiting. So such a pipe can't be removed, and a job or an amendment with a missing valve can't be saved, previewed or published.
- No change to the network alters a street's coming dry periods unless the planner or admin who makes it has confirmed just those alterations, however the request reaches the server.

## Other rules
- Every time is typed and shown in South African Standard Time, to the minute, whatever a device is set to.
- A period includes its start but not its end. A job that ends at noon doesn't overlap one that starts then.
- Dry periods that touch are shown as one, and a period leaves the board when it ends.
- A job closes at least one valve. When it's saved, its end is in the future, and its start is at most a week ago.
- A job or an amendment can't be saved while "Valves to close" has text that hasn't been picked, other than spaces. Pressing the valve that has that tag picks it too. The text is kept with the rest of the form.
- A published job that's neither over nor cancelled can have one amendment waiting, with a reason of up to 200 characters. That has to change the title, advice, period or valves, and putting the valves in another order isn't a change. It's checked as a draft is, except that the published start may be kept at any age.
- A second amendment is refused. A planner who was writing one is shown what the other has saved, and can then edit that.
- A form that edits a draft or amends a job also gives the valves as they're saved just then, by tag. If two planners have both changed them, the later one chooses whose to keep.
- A waiting amendment is marked in the list of jobs, and counts as a draft there and in other jobs' warnings of an overlap.
- An amendment lapses when its job ends, is finished or is cancelled. It's then no longer shown, and holds no valves.
- An amendment whose own end has passed still waits while its job goes on. It can't be published, but it holds its valves and is among the drafts to review until it's given new dates or discarded.
- The preview of an amendment or an early finish lists streets as a warning about the network does. The supervisor has to look again if the amendment has been edited since, even in its reason, if the published plan has changed, or if the list has been altered, even to nothing. Passing time never forces another look.
- Only a job that's under way can be finished early. Its period then ends at the start of that minute, or at that instant if it's the job's first minute. The history keeps the period that was planned. If the clock is then set back, the board counts it up to that end, as it does any job that has ended.
- Where a street's page names an amended job, it gives the latest reason, and the previous period if the latest amendment changed that.
- Staff see each published version in a job's history, with its reason, and who drafted and published it, and when.
- A preview leaves out a street that's dry anyway, unless the job would cut it off by itself.
- A job can be published after it has begun, as for a burst main. It can't be cancelled once it's over.
- A supervisor also has to look again if another job or a change to the network has altered what their preview showed.
- A job whose preview is over 2 MB can't be published, and has to be split. That takes about 60,000 streets, counting each once for every period that it's dry.
- A supervisor can cancel a draft, which residents never hear of. A published job that's cancelled is listed as called off, with the reason, until its period ends.
- References count up from J1001 with no gaps, in the order that jobs are published. Nobody chooses one, and a copy of a job gets its own. A draft has none, even if it's cancelled or expires.
- Published jobs that were saved without a reference get theirs when the server starts, in the order that they were first published, including those that are over or called off. Nobody is mailed about that.
- Wherever a job is named to residents, its reference follows its title: on a street's page, among the jobs that were called off, and in a mail's text, but not its subject.
- An alert that was queued before there were references gives one too, unless two jobs with that title had the same thing happen at the same instant.
- Staff see a job's reference in the list of jobs and on its screen. The list's search finds it in capitals or not, with or without the J.
- Any planner can edit or delete any draft that hasn't been cancelled.
- A job or an amendment that a planner is writing is kept on their device until they save it, cancel or sign out.
- A place is a street, a reservoir or a junction. Only streets are on the board, and a street is dry or supplied as a whole.
- On the diagram, a valve lies on its own pipe, clear of places, other valves and other pipes. A pipe touches only the two places that it joins, and no place is moved to make room. README.md says how crowded it can get.
- Water flows both ways in every pipe. Pressure, height, pumps and one-way valves aren't modelled.
- No two places have the same name and suburb, ignoring case, extra spaces and invisible characters.
- All that residents are told of a job is shown in full on a phone, however long it is. So are the addresses and buttons in the list of people.
- Wherever a street is named, so is its suburb, if it has one.
- A search offers up to 50 streets, places or valves that have each typed word. One whose name or tag is just what was typed comes first.
- A valve's tag is up to 8 letters, digits or dashes, and is kept in capitals. To change one, wait until no job is still to close it, and then add the pipe again and remove the old one.
- A removed valve's tag may be used again. A job that's over or cancelled then shows the new pipe as its own, and a copy of it closes that one.
- Adding or removing a pipe or a place, or changing a place's kind, brings a warning first if any street would gain or lose dry time from now on. A street has none while it's off the board, and drafts and cancelled jobs don't count. Any other change is saved with no warning, and one that's refused gets none either.
- The warning counts those streets, and lists each with its coming dry periods as they are and as they would be. Those that lose any dry time come first, and then it's alphabetical. One that would leave the board is marked, and goes by the name that it has there.
- Going back from a warning saves nothing, and keeps what was typed.
- A confirmation is for one change and one list. If the list has been altered since, even in a street's name, nothing is saved and the planner is shown the new one. If that's empty, the change is saved. Passing time never forces another look, even if a listed period begins or ends meanwhile.
- If the clock has gone back since a warning or a preview of an amendment or an early finish, it can be confirmed just when its list would still read the same. A period that's under way reads "Now, until …" whenever it began. So it takes another look if the list gains a street or a period, or if a period that had begun is now still to come.
- A resident follows up to 10 streets. They're emailed whenever the coming dry periods of one of those change, whether by a job or by a change to the network.
- A visitor who joins or signs in from the dialog that "Follow this street" opens then follows it, or is told why not. Closing the dialog, reloading, or leaving it to reset a password drops the request.
- An alert's subject names the street and its suburb. If an amendment, a cancellation or an early finish caused it, the text names that job, by its title after the change, and gives the reason or says that it finished early.
- An alert that the mail relay doesn't take, for whatever reason, is tried again for three days.
- Nobody is mailed when a street leaves the board, by being removed or made a junction or a reservoir. If it's made a street again, its followers still follow it, and are mailed if it has dry periods. It doesn't count towards their 10 meanwhile, so they may then have more.
- An admin can load a sample town, with four drafts, while the network is empty. That's refused if a published job would cut any of its streets off, as an old one can once the clock is set back.
