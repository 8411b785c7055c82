# Notes

## Open questions
- **Should a change to the network need a supervisor?** The brief gives the network to planners, and says that a street is listed exactly when it's cut off. So a new or removed pipe changes the public board at once, with no preview.
- **Can a published job be changed?** The brief doesn't say. Here it can't. A supervisor cancels it, and a planner copies it to a new draft. For work that overruns, publish a second job that starts when the first ends.
- **Does water flow both ways in every pipe?** It's taken to. Pressure, height, pumps and one-way valves aren't modelled.

## Rules that must always hold

### Who may see and do what
- Anyone, signed in or not, can read the outage board and look up a street.
- A resident can also follow streets. Nobody else can see or change which ones.
- Only planners, supervisors and admins see pipes, valves and drafts.
- Only a planner changes the network, or writes, edits or deletes a draft.
- Only a supervisor previews, publishes or cancels a job.
- An admin can do all that planners and supervisors can. Only an admin sees the list of accounts, invites people and gives out roles.

### What residents are told
- My street is listed as dry exactly when the published jobs, taken together, cut it off from every reservoir.
- Nothing that I can see, and no mail that I get, depends on a draft.
- A job that has been cancelled no longer makes my street dry.

### Publishing
- A supervisor can only publish a job that they've previewed themselves since it was last edited.
- What's published is just what was previewed, and it's never edited or deleted afterwards.
- A job whose end has passed can't be published.
- A cancelled job stays cancelled.

### The network
- Every pipe joins two different places that exist, and has a valve with a tag of its own.
- With all valves open, every place has a route to a reservoir. So a street is only ever dry because of a job.
