# Notes

## Rules that must always hold

### Who may see and do what
- Anyone, signed in or not, can read the outage board and look up a street.
- A resident follows a street only because they asked to, and never by opening a link. Nobody else can see or change which streets they follow.
- Only planners, supervisors and admins see pipes, valves, drafts and amendments that are waiting.
- Only a planner changes the network, writes or edits a draft or an amendment, or deletes a draft. A planner or a supervisor can discard an amendment.
- Only a supervisor previews or publishes a job or an amendment, finishes a job early, or cancels one.
- An admin can do all that planners and supervisors can. Only an admin sees the list of accounts, invites people and gives out roles.

### What residents are told
- A street is listed as dry exactly when the published jobs that aren't cancelled, taken together, cut it off from every reservoir.
- Nothing that a resident can see, and no mail that they get, depends on a draft, an amendment that hasn't been published, or a change to the network that's still to be confirmed.

### Jobs
- A valve that a planner typed or saved is never dropped from a job without someone being shown it.
- A supervisor can only publish a job or an amendment, or finish a job early, if they've previewed it themselves since it was last edited. What's published is just what they previewed.
- A published plan only changes by an amendment or an early finish, which alters just the coming dry periods that the supervisor was shown.
- A published job is never deleted, and no published version of it is lost.
- A job or an amendment whose end has passed can't be published, and nor can an amendment to a job that's over or cancelled.
- A cancelled job stays cancelled, and one that was finished early stays finished.
- No two saved jobs share a reference, and a saved job's reference never changes. Residents and staff read the same one.

### The network
- Every pipe joins two different places that exist, and has a valve with a tag of its own.
- With all valves open, every place has a route to a reservoir. So a street is only ever dry because of a job.
- Every valve that a draft, a published job or a waiting amendment is still to close exists. So such a pipe can't be removed, and a job or an amendment with a missing valve can't be saved, previewed or published.
- No change to the network alters a street's coming dry periods unless the person who makes it has confirmed just those alterations, however the request reaches the server.

## Other rules

### Times
- Every time is typed and shown in South African Standard Time, to the minute, whatever a device is set to.
- A period includes its start but not its end. A job that ends at noon doesn't overlap one that starts then, but dry periods that touch are shown as one.

### The network
- A place is a street, a reservoir or a junction, and a street is dry or supplied as a whole. Water flows both ways in every pipe. Pressure, height, pumps and one-way valves aren't modelled.
- No two places have the same name and suburb, ignoring case, extra spaces and invisible characters.
- A valve's tag is up to 8 letters, digits or dashes, and is kept in capitals. To change one, wait until no job is still to close it, and then add the pipe again and remove the old one.
- A removed valve's tag may be used again. A job that's over or cancelled then shows the new pipe as its own, and a copy of it closes that one.
- An admin can load the sample town, with its four drafts, while the network is empty. That's refused if a published job would cut any of its streets off, as an old one can once the clock is set back.

### Writing a job or an amendment
- A job or an amendment closes at least one valve. When it's saved, its end is in the future and its start is at most a week ago, though an amendment may keep the published start at any age.
- Any planner can edit or delete any draft that hasn't been cancelled, and can edit any waiting amendment.
- A published job that's neither over nor cancelled can have one amendment waiting, with a reason of up to 200 characters. It has to change the title, advice, period or valves, and putting the valves in another order isn't a change.
- A second amendment is refused. A planner who was writing one is shown what the other has saved, and can then edit that.
- A form that edits a draft or amends a job also gives the valves as they're saved just then, by tag. If two planners have both changed them, the later one chooses whose to keep.
- A form can't be saved while "Valves to close" has text that hasn't been picked, other than spaces. Pressing the valve that has that tag picks it too.
- All that's typed in the form, including that text, is kept on the planner's device until they save it, cancel or sign out. A copy of a job is only kept while its original exists.
- A waiting amendment is marked in the list of jobs, and counts among the "Drafts to review". Other jobs' warnings of an overlap weigh it as they do a draft.
- An amendment lapses when its job ends, is finished or is cancelled. It's then no longer shown, and holds no valves. If only its own end has passed, it goes on waiting until it's given new dates or discarded.

### Previews and warnings
- A job's preview leaves out a street that's dry anyway, unless the job would cut it off by itself.
- A job whose preview is over 2 MB can't be published, and has to be split. That takes about 60,000 streets, counting each once for every period that it's dry.
- A change to the network brings a warning first just when a street would gain or lose dry time from now on. A street has none while it's off the board, and a change that's refused gets no warning. Going back saves nothing, and keeps what was typed.
- A warning, and the preview of an amendment or an early finish, counts the streets that it alters and lists them. Those that lose any dry time come first, and then it's alphabetical. One that would leave the board is marked, and goes by the name that it has there.
- Whoever confirms a preview or a warning confirms one change and its list, as the list reads. Nothing is saved, and they have to look again, in just these cases:
  - The draft or the amendment has been edited since, even in its reason, or the published plan has changed.
  - Another job or a change to the network has altered the list, even in a street's name. If that has emptied it, a supervisor still has to look again, but a planner's change to the network is saved.
  - The clock has gone back, and the list for a change to the network, an amendment or an early finish would read differently. That's when it gains a street or a period, or when a period that had begun is now still to come. One that's under way reads "Now, until …" whenever it began, and passing time never forces another look.

### Publishing, finishing and cancelling
- A job can be published after it has begun, as for a burst main. It can't be cancelled once it's over.
- A supervisor can cancel a draft too, which residents never hear of.
- Only a job that's under way can be finished early. Its period then ends at the start of that minute, or at that instant if it's the job's first minute. If the clock is then set back, the board counts the job up to that end.
- Staff see each published version in a job's history, with its reason, and who drafted and published it, and when. For a job that was finished early, that has the period that was planned.

### References
- References count up from J1001, in the order that jobs are published. Nobody chooses one, and a copy of a job gets its own.
- Published jobs that were saved without a reference get theirs when the server starts, in the order that they were first published, including those that are over or called off. Nobody is mailed about that.
- Wherever a job is named to residents, its reference follows its title. That includes an alert that was queued before there were references, unless two jobs with that title had the same thing happen at the same instant.
- The search in the list of jobs finds a reference in capitals or not. The J can be left out, unless the number is also a year in which jobs start.

### Following and mail
- A resident follows up to 10 streets.
- A visitor who joins or signs in from the dialog that "Follow this street" opens then follows it, or is told why not. Closing the dialog, reloading, or leaving it to reset a password drops the request.
- An alert's subject names just the street. If an amendment, a cancellation or an early finish caused it, the text names that job, by its title after the change, and gives the reason or says that it finished early.
- An alert that the mail relay doesn't take, for whatever reason, is tried again for three days.
- Nobody is mailed when a street leaves the board, by being removed or made a junction or a reservoir. If it's made a street again, its followers still follow it, and are mailed if it has dry periods. It doesn't count towards their 10 meanwhile, so they may then have more.

### Screens
- Wherever a street is named, so is its suburb, if it has one.
- A search offers up to 50 streets, places or valves that have each typed word. One whose name or tag is just what was typed comes first.
- All that residents are told of a job is shown in full on a phone, however long it is. So are the addresses and buttons in the list of people.
