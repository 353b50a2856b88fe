# Invasive Weed Patch Board

A steward can clear a streambank, only to have seed wash back in from above. This board follows each weed patch from found to cleared over several seasons. It divides a season's volunteer hours so that upstream patches come first, and shows the later work that each new start commits you to.

It runs in the browser, with no server. It's written in Stet, whose pages are experimental, and has only been tried in Chromium.

## Running it

    stet run --watch    # serves it at http://127.0.0.1:8080 (needs Node 22.15 or later)
    stet prove          # proves the claims
    stet test           # runs the tests
    stet release        # writes the site to site/dist

The page opens on an example creek, and has three screens. **Board** has a map and a card for each patch, whose name opens its log. Drag a card to another column, or press **Log visit**, to record what you did. **Season plan** has a work order to print. **Species and rules** has each weed's figures, which are rough guesses for you to replace. Ctrl+K finds a patch or a command.

The board is kept only in this browser, so download a backup from the menu now and then.

## Planning a season

These figures are for a day in 2027 before July, when balsam starts to seed.

1. Press **Start your own board**. Name it Mill Brook, give it 24 volunteer hours, and press **Start board**.
2. Press **Add patch**, and save Ford as 500 m² of Himalayan balsam.
3. Add Meadow as 200 m² of the same, and pick Ford under **Gets water from**. Meadow's card says "Resupplied by Ford".
4. Open **Season plan**. Ford gets "New start · 20 h", and commits you to "20 h now, then 12 h over 3 seasons, through 2030." Meadow waits, and says "It doesn't fit in the 4 h left."
5. Change the hours to 28. Meadow now gets "New start · 8 h", after Ford.
6. When each job is done, press its **Log visit** and then **Save visit**. Both cards move to Treated.
7. Press **Close 2027 season** and then **Start 2028**. Ford gets "Re-treat · 10 h", and Meadow gets "Re-treat · 4 h".

## What's proved, and what's only tested

A point that ends in *(proved)* below is proved for every board, including one from a file. The main ones say that a patch is cleared only after its run of empty seasons, that seed follows only your links and its own species, and that a plan never exceeds the hours.

The proofs cover the rules, and not the page: how it reads a form, which month it takes it to be, or what it draws. They take a job's estimated hours as given, and most say nothing about a call that panics. Undo, Redo and opening a backup replace the whole board, so what's proved about edits doesn't cover them.

Every other point is only tested, unless it says that it's checked as the page runs. It's also only tested that a valid patch and its links are accepted, and that a species' figures are saved as they were entered. The estimates, the order in which jobs get hours, the choice of a part and Undo are each compared with a slow, plain model. The forecast is checked by following generated boards season by season. Page tests read back what's drawn, and one follows the example above.

## The rules

### Seasons and visits

- A season is a calendar year, and stays open until a steward closes it. Visits can be filled in for earlier seasons. Dates are trusted, so visits and closed seasons may run ahead of the calendar.
- Visits are ordered by month, and then as they were logged.
- An empty inspection can be logged only in its species' growing months, and the other findings in any. A visit that's already logged, or comes in a file, counts whatever its month. *(proved)*
- Starting species and new ones grow from April to October, and those on older boards grow all year. These months change neither the plan nor the forecast.
- Logging a visit adds its hours to its own season, and no other edit but removing a visit changes the hours worked. Logging or removing a visit changes no other. *(proved)*

### Clearing

- A patch is cleared only after its species' number of empty seasons in a row, with no plant seen since. This holds after any edit. *(proved)*
- A season is empty only if someone inspected the patch and nobody saw a plant in it. A skipped season starts the count again, and the season in which a patch was found is never empty. *(proved)*
- A card counts its run so far. The count is full, and the card can be marked cleared, just when the rule is met. *(proved)*
- Clearing is the steward's choice, and is allowed while seed is still buried or arriving. The card says so.
- A card with plants is in Treated if the last ones seen were treated in full, and is otherwise in Found.

### Seed

- A patch sets seed unless it's found empty, or treated in time. It's in time if the season's last plants were treated before their seed, and none were seen in a seeding month. A crop that runs over the new year counts from its first month. *(proved)*
- A crop that starts in January can't be beaten, since every season starts then. Such a patch is re-treated until a visit finds it empty.
- With no visit, a patch that last had plants is taken to set seed. The exception is the open season, for a patch that was treated in the one before, with no plants seen since. That patch is **overdue** instead, but only while it's set aside, or from the month when its first crop starts. *(proved)*
- Overdue is only a warning, and goes by the month that the work order marks. The map's seed, the buried seed's dates and the plan don't change until the season is closed.
- A patch is resupplied by exactly the seeding patches of its species from which a chain of links leads to it, past any others on the way. "Reseeds" is the same the other way round, and "May be resupplied by" is the same for overdue patches. *(proved)*
- The map shows seed on exactly the chains that resupply a patch. If it's narrowed to a species or a patch, it shows just theirs. *(proved)*
- Buried seed lasts for the species' seed life, from the last season in which the patch, or one of its species upstream, shed any. *(proved)*

### Jobs

- A visit is due each season while buried seed may last, and until the patch has had its run of empty seasons. *(proved)*
- At a seeding patch, the job is a **New start** if it has never been treated, **Carry on** if it has only had parts, and otherwise **Re-treat**. A patch that was treated last season is also re-treated while its buried seed may last. Any other job is an **Inspection** until the run is complete, and then a **Spot check**. Every job but a new start is a **follow-up**. *(proved)*
- A first treatment takes the species' rate. Each season of control halves that, and each season of neglect doubles it back. An inspection takes an hour for every 500 m², and no treatment takes less than inspecting its own area. A job's cost is added up exactly, and rounded up once.

### The plan

- Proposed work never exceeds the season's hours, less those already worked. If those have run over, nothing is proposed. *(proved)*
- Hours go to inspections, re-treatments, spot checks, Carry on jobs and new starts, in that order. Within each kind, they go first to the patch with the most finished ones below it. A job that doesn't fit is passed over.
- While a follow-up is short of hours, a new start is proposed only if it's promised, or if a promised start that's proposed whole waits for it. A follow-up is short if it waits or gets only a part, but not if it's set aside. *(proved)*
- No new start, promised or not, is proposed below a patch that would reseed it. The patch above has to have been finished this season, even if too late, or have its whole job in the same plan. That job is a treatment, or an inspection if it was treated last season and its seed is spent. Only new starts wait like this. *(proved)*
- The plan lists each visit that's due once, as proposed, waiting or set aside. If the hours cover everything and nothing is set aside, every job is proposed whole. *(proved)*
- Each reason for waiting is true. The job doesn't fit in the unplanned hours, or it's an unpromised start and a follow-up is short, or the patch that's named could reseed it and needs work that the plan doesn't finish. *(proved)*
- **Set aside** leaves a patch out of one season's plan. If it had plants at the last look, new starts of its species below it still wait. The plan never stops a visit from being logged.
- The hours that "would cover everything" count finishing every job.
- The work order begins with the species whose jobs seed soonest, and never puts a patch before one that could reseed it. *(proved)*
- The work order gives the growing months for each inspection and spot check. A job says "Too late for this season's seed" after its patch's last seeding month of the year, so never between two crops, or for one that runs into December.
- The forecast assumes that later visits are all made in time, and that no more seed arrives after this season. It warns when that's too hopeful, which is below an unstarted patch, or where a crop starts in January.

### Parts

A patch that's too big for the hours can be treated in parts. Log each as "Treated part of it", with its area.

- After a part, the patch is seeding and in Found until a full treatment follows or a later season is empty. So no part, logged or proposed, lets a start below it go ahead. *(proved)*
- For clearing and overdue warnings too, a part counts as plants left standing.
- Parts add up within a season, from its last full treatment. One that would bring them to the whole area is refused, and if other edits do that, 1 m² is left. A part that's filled in before a full treatment adds to nothing, so it's refused only if it alone is the whole area.
- A job covers the ground that's left this season. Once a new start's part is logged, the rest is a follow-up, so it goes ahead of the other new starts.
- Ground is gained from the same end each season. When a season ends unfinished, what its parts covered gains a season of control, and the rest loses one.
- The plan proposes one part at most. It's of a treatment that's marked **Work in stages** and doesn't fit whole, and it's as large as fits. If there's no part, not even 1 m² fits of any marked treatment that's said not to fit. *(proved)*
- Unless the patch is promised, whole jobs get their hours first. The part then goes to the first marked treatment that waits only because it doesn't fit, and of which 1 m² does. The mark lasts until a steward takes it off on the patch's form.
- A part's row gives its own area and the patch's, and says how much the season's parts have already covered. Only the work order's **Log visit** starts with the planned part. The card's and the sheet's start with "Treated the plants".
- The forecast takes a partly treated patch to seed this season, and to be finished in time in the next, and it says so. That includes one whose last part was in an earlier season, if it hasn't been finished or found empty since.

### Promises

Press **Promise** on a job that you owe to someone.

- Promised jobs are first in line for hours, whatever their kind, and in the usual order among themselves. The other jobs share the rest as usual. So promising new starts keeps them ahead of a Carry on job, unless that's promised too.
- A promised start comes with the whole jobs upstream that it still waits for, and never with a part of one. Those jobs don't say "Promised". If together they don't fit, or one is set aside, none of them goes first for its sake.
- A promised job waits, or gets only a part, only if a job that it waits for is set aside, or if it and those jobs don't fit beside the promises that are kept and the jobs that they wait for. *(proved)*
- A promised treatment that's marked Work in stages, and doesn't fit whole, gets the part after the other promises and the follow-ups that fit, and before the remaining new starts. If it's still waiting for upstream then, it's only first in line for the part at the end.
- A promise changes only who gets hours, and not a job's kind, its estimate or how the lists are sorted. The card and the row say "Promised" only while a job is due.
- A promise belongs to one patch for one season, and changes no visit, link or column. Making it brings the patch back if it's set aside, and setting the patch aside takes it back. Editing the patch, logging or removing a visit, and closing or reopening a season keep every season's promises. *(proved)*

### Editing

- Saving a patch leaves exactly the links that were entered for it, and changes no other link and no visit. *(proved)*
- Links never make a loop, which is checked each time that they're saved or loaded.
- Choosing another species on a patch's form ticks that species' seeding months, and going back to the saved species restores the saved months. Neither happens once a month has been changed by hand on that form.
- Each patch has a listed species, and each visit is between the season the patch was found and the open one. No two patches, species or visits of a patch share an id, and no patch is both promised and set aside in a season. *(proved)*
- No visit or link is changed by clearing a patch, watching it again, setting it aside, marking it Work in stages, changing the species list, or closing or reopening a season. *(proved)*

### Removing a patch

- Removing a patch removes just its own links, and doesn't join up its neighbors. The other patches keep their visits, but the seed that it has already sent them is forgotten. *(proved)*
- Its hours stay counted as worked, each in its own season. *(proved)*
- Those hours don't stop an earlier season from being reopened. Removing a single visit gives its hours back, so correct a mistaken visit before removing its patch.
- The patches that are found to lose by a removal are exactly those that remain and would lose an upstream patch of their own species, even one whose seed is spent. The stream is found to be cut just if water would no longer run between two patches that remain, whatever their species. *(proved)*
- If any patch would lose, the page asks first and names each, and says to link around the gap if the stream would be cut. It asks again if the board changes so that the question would differ. Other removals take one press.

### Saving and Undo

- The board is in the browser's ordinary storage, where a crash can lose the last minute's changes.
- A saved board or a backup is checked as it's read, and refused if its records don't agree as "Editing" says. A saved board that can't be read is kept, and Backups offers each such board for download, exactly as it was saved.
- Ctrl+Z undoes one step. Changes of hours with nothing between them count as one.
- If another tab changes a patch or a species while its form is open, the form has to be opened again before it's saved.

### The window

- Toasts keep clear of an open sheet or form. They move to the top left, and scroll there if there are too many. In a narrow window, sheets and forms always leave a strip free for them, so that no button moves as a toast comes or goes.
- A sheet's last three buttons stay in view while its log scrolls.

## Limits

These are known, and have been left as they are.

- Another tab's change ends Undo in this one. "Undo that" then points to an Undo that's disabled, and what was removed can't be brought back.
- A double click on a one-press "Remove patch" can land on "Undo that", and bring the patch back.
- A patch remembers only the last season that it was set aside in. If it's set aside in 2027 and again in 2028, reopening 2027 puts it back in that plan.
- A whole treatment that's filled in for an earlier season is offered the open season's hours, so check them.
- Nothing says when the calendar has passed the open season. Next year's inspection can then be logged into a skipped season, and help to clear a patch. If a season is closed early, the visit form starts at the next January.
- A treatment in winter counts as in time, even before the species has begun to grow.
- Inspections are still proposed after the growing months, when an empty one can't be logged in the current month.
- Plants that keep coming up don't extend the buried seed's date, if they're treated in time. The plan then allows hours only to inspect the patch.
- A start can be proposed below a job that's already too late for this season's seed. That job's row still says that it protects the patch.
- Cutting a patch's size to less than the season's parts leaves 1 m² to treat, with no warning.
- The help on "Species and rules" gives the order of hours for a board with no promises.
- The map is a diagram. Where water forks, a side channel may pass behind a patch that it doesn't join. A patch's sheet lists its real links.

## Finding your way in the code

The code is in site/src. Its rules/ folder has the rules and their claims, with no vars or views, and the longer lemmas are in rules/proofs. Start with board.stet, which is what's saved. From that, survey.stet finds what's due at each patch, plan.stet makes the plan, and `divide` in budget.stet lists the turns in which the hours go out. state.stet keeps the board in the browser, and views/ draws it.

In the code, a *stage* is a card's column, and the page's Work in stages mark is `allows_parts`. Spec functions and the tests' slow models are kept apart from the code that they check, however alike they look.

The page uses Stet's look, sortable, data_table, undo, uploads and icons, and its dialog, toasts, tabs, menus, tooltips, shortcuts and combobox widgets. The map doesn't use zoomable, which would shrink a long stream until its names were too small to read. The work order and a patch's log don't use data_table, since their order is their meaning.
