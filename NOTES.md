# Notes

## Open questions
- **Should a change to the network need a supervisor?** The brief gives the network to planners, and says that a street is listed exactly when it's cut off. So a new or removed pipe changes the public board at once, with no preview. One slip can thus take a real warning down: a pipe that isn't laid yet, a street marked as a reservoir, or a twin pipe that's added to retag a valve which a published job closes. The alternative is to hold any change that alters a coming dry period for a supervisor.
- **Should followers be mailed when their street leaves the board?** They aren't, even if it had a shutoff coming, and its page then says that there's no such street. The alternative is a last mail that says so.
- **Should a preview list streets that are dry anyway?** It leaves out one that other published jobs already cut off, unless this job would by itself. So it can say that no street goes dry, and yet this job keeps one dry once another is cancelled. The board is right throughout.
- **May a removed valve's tag be used again?** It may. A job that's over or cancelled then shows the new pipe as its own, and a copy of it closes that one. The alternative is to retire any tag that a job has used.
- **Can a published job be changed?** The brief doesn't say. Here it can't. A supervisor cancels it, and a planner copies it to a new draft. For work that overruns, publish a second job that starts when the first ends.
- **Does water flow both ways in every pipe?** It's taken to. Pressure, height, pumps and one-way valves aren't modelled.

## Rules that must always hold

### Who may see and do what
- Anyone, signed in or not, can read the outage board and look up a street.
- A resident can also follow streets. Nobody else can see or change which ones.
- Only planners, supervisors and admins see pipes, valves and drafts.
- Only a planner changes the network, or writes, edits or deletes a draft.
- Only a supervisor previews, publishes or cancels a job.
- An admin can do all that planners and supervisors can. Only an admin sees the list of accounts, invites people and gives out roles.

### What residents are told
- My street is listed as dry exactly when the published jobs, taken together, cut it off from every reservoir.
- Nothing that I can see, and no mail that I get, depends on a draft.
- A job that has been cancelled no longer makes my street dry.

### Publishing
- A supervisor can only publish a job that they've previewed themselves since it was last edited.
- What's published is just what was previewed, and it's never edited or deleted afterwards.
- A job whose end has passed can't be published.
- A cancelled job stays cancelled.

### The network
- Every pipe joins two different places that exist, and has a valve with a tag of its own.
- With all valves open, every place has a route to a reservoir. So a street is only ever dry because of a job.
- Every valve that a draft or a published job is still to close exists. So such a pipe can't be removed, and a job with a missing valve can't be saved, previewed or published.

## Other rules
- Every time is typed and shown in South African Standard Time, to the minute, whatever a device is set to.
- A period includes its start but not its end. A job that ends at noon doesn't overlap one that starts then.
- Dry periods that touch are shown as one, and a period leaves the board when it ends.
- A job closes at least one valve. When it's saved, its end is in the future, and its start is at most a week ago.
- A job can be published after it has begun, as for a burst main. It can't be cancelled once it's over.
- A supervisor also has to look again if another job or a change to the network has altered what their preview showed.
- A job whose preview is over 2 MB can't be published, and has to be split. That takes about 60,000 streets, counting each once for every period that it's dry.
- A supervisor can cancel a draft, which residents never hear of. A published job that's cancelled is listed as called off, with the reason, until its period ends.
- Any planner can edit or delete any draft that hasn't been cancelled.
- A job that a planner is writing is kept on their device until they save it, cancel or sign out.
- A place is a street, a reservoir or a junction. Only streets are on the board, and a street is dry or supplied as a whole.
- No two places have the same name and suburb, ignoring case, extra spaces and invisible characters.
- Wherever a street is named, so is its suburb, if it has one.
- A search offers up to 50 streets, places or valves that have each typed word. One whose name or tag is just what was typed comes first.
- A valve's tag is up to 8 letters, digits or dashes, and is kept in capitals. To change one, wait until no job is still to close it, and then add the pipe again and remove the old one.
- A resident follows up to 10 streets. They're emailed whenever the coming dry periods of one of those change, whether by a job or by a change to the network.
- An alert that the mail relay doesn't take, for whatever reason, is tried again for three days.
- Nobody is mailed when a street leaves the board, by being removed or made a junction or a reservoir. If it's made a street again, its followers still follow it, and are mailed if it has dry periods. It doesn't count towards their 10 meanwhile, so they may then have more.
- An admin can load a sample town, with four drafts, while the network is empty.
