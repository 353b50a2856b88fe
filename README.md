# Invasive Weed Patch Board

A board for land trust stewards that carries weed patches from found to cleared over several seasons, and orders the work so that upstream patches don't reseed finished ones. It runs in the browser, with no server. It's written in Stet, whose pages are experimental, and has only been tried in Chromium.

    stet run --watch    # serves it at http://127.0.0.1:8080 (needs Node 22.15 or later)
    stet prove          # proves the claims
    stet test           # runs the tests
    stet release        # writes the site to site/dist

## Using it

It opens on an example creek. Play with that, or choose **Start your own board**.

- **Board.** Add each patch with its size, species, seeding months and links. The map shows seed drifting down to the patches that it resupplies. Drag a card to another column, or press **Log visit**, to record what you did, even if it was only part of a patch. A card's name opens its log, where it can be edited or removed.
- **Season plan.** Enter the volunteer hours. You get a work order to print, the reason why anything has to wait, and the hours that each new start commits you to in later seasons. Mark a big patch **Work in stages**, and a part of it can have the hours that are left. **Promise** a job that's owed, and it's first in line for hours.
- **Species and rules.** Set each weed's growing months, how long its seed lasts, how many empty seasons clear it, and how fast your crew treats it. The starting figures are rough guesses, and not expert guidance.
- **Close the season** when the year's work is done.

The board is kept only in this browser, so download a backup from the menu now and then. A saved board that can't be read is kept, and Backups offers each such board for download, exactly as it was saved. Ctrl+Z undoes one step, and changes of hours with nothing between them count as one. Ctrl+K finds a patch or a command. If another tab changes a patch or a species while its form is open, the form has to be opened again before it's saved.

## The rules, and what's proved

The rules are in site/src/rules, which has no vars or views, and their longer lemmas are in its proofs/. What's proved holds for every board, including one from a file.

1. **A patch is cleared only after its species' number of empty seasons in a row,** with no plant seen since. (history.stet, survey.stet, board.stet)
   - A season counts only if someone inspected the patch and nobody saw a plant in it, so a skipped one doesn't. This holds after any edit.
   - A card counts the run so far. Its count is full, and it can be marked cleared, just when the rule is met.
   - An empty inspection can be logged only in its species' growing months, and the other findings in any. Visits that are already logged, or that come in a file, count whatever their month.
2. **A patch is seeding unless it's found empty, or treated in time.** (months.stet, history.stet, patch.stet)
   - It's in time if the season's last plants were treated before their seed, and none were seen in a seeding month.
   - With no visit, a patch that last had plants is seeding. The exception is the open season, for a patch that was treated in the one before. That patch is called overdue instead, but only while it's set aside, or from its first seeding month.
   - A patch that has had a part is seeding, and in Found, until a full treatment comes after that part or a later season is empty.
3. **Reseeding follows only the entered links and the same species.** (board.stet, stream.stet, survey.stet, layout.stet)
   - Saving a patch leaves exactly the links that were entered for it, and removing one removes just its own. Neither changes any other link, or another patch's visits.
   - A patch is resupplied by exactly the seeding patches of its species from which a chain of links leads to it. A card's "Reseeds" list is the same the other way round, and "May be resupplied by" is the same for overdue patches.
   - The map shows seed on exactly the chains that resupply a patch. If it's narrowed to a species or a patch, it shows just theirs.
4. **A visit is due each season while buried seed may last,** and until the patch has had its run of empty seasons. (stream.stet, survey.stet, removal.stet)
   - Seed lasts for the species' seed life, from the last season in which the patch, or one of its species upstream, shed any. Which kind of visit is due is proved too.
   - This goes by the patches and links that are on the board now. Removing one forgets the seed that it has already sent downstream.
   - The patches that are found to lose by a removal are exactly those that remain and would lose an upstream patch of their own species. Whether it cuts the stream is proved too. That the page asks about it is only tested.
5. **Proposed work, parts included, never exceeds the season's hours,** less those already worked. (plan.stet, board.stet)
   - Hours worked on removed patches still count. If the worked hours have run over, nothing is proposed.
   - Logging a visit adds its hours to its own season, and no other edit but removing a visit changes any season's worked hours.
6. **No new start is proposed below a patch that would reseed it,** promised or not. (plan.stet)
   - The patch above has to have been finished this season, even if too late, or have its whole job in the same plan. That job is a treatment, or an inspection if it was treated last season and its seed is spent. A part doesn't count, whether it's logged or proposed.
   - Only new starts wait like this. A re-treatment or a **Carry on** job can be proposed below a patch that's still seeding.
   - The work order never puts a patch before one that could reseed it. It begins with the species whose jobs seed soonest.
7. **Promises come first, then follow-ups, and nothing waits without cause.** (plan.stet, budget.stet, stages.stet)
   - Work that no promised job needs never gets hours that would have kept a promise whole. A promised job waits, or gets only a part, only if a job that it waits for is set aside, or if it and those jobs don't fit beside the promises that are kept and the jobs that they wait for.
   - While a follow-up waits or gets only a part, a new start is proposed only if it's promised, or if a promised start that's proposed whole waits for it. A follow-up that's set aside doesn't count.
   - The plan lists each visit that's due once: as proposed, as waiting or as set aside. If the hours cover everything and nothing is set aside, nothing waits and no job is a part.
   - Each reason for waiting is true. The job doesn't fit in the hours that the plan leaves unplanned, or it's an unpromised start and a follow-up is short of hours, or the patch that's named could reseed it and still needs work that the plan doesn't finish.
   - A plan has one part at most. It's of a treatment that's marked **Work in stages** and doesn't fit whole, and it's as large as fits. If there's no part, not even 1 m² fits of any marked treatment that's said not to fit.
8. **A board's records always agree,** whatever is changed. (board.stet, stream.stet)
   - Each patch has a listed species, and each visit is between the season the patch was found and the open one. No two patches, species or visits of a patch share an id, and no patch is both promised and set aside in a season.
   - Logging or removing a visit changes no other. No visit or link is changed by clearing a patch, watching it again, setting it aside, marking it **Work in stages**, changing the species list, or closing or reopening a season.
9. **Making a promise, or taking it back, changes no visit, link or column.** (board.stet)
   - It changes just that patch's promise for the open season, and making it brings the patch back if it's set aside. Setting a patch aside takes back just that promise.
   - Editing a patch, logging or removing a visit, and closing or reopening a season keep every promise.

**Where the proofs stop.** They cover the rules, and not the page: how it reads a form, which month it takes it to be, or what it draws. Undo, Redo and opening a backup replace the whole board, so what's said above about edits doesn't cover them. A job's hours are estimates, which the proofs take as given. Most say nothing about a call that panics.

**Checked as it runs.** Links never make a loop, which is checked each time that they're saved or loaded. A saved board or a backup is checked against rule 8 as it's read, and refused if it fails.

**Only tested:**

- That a valid patch is accepted, and that links are refused only if they make a loop.
- That a species' figures are saved as they were entered, and that **Set aside** does set the patch aside.
- Whether a card with plants is in Found or in Treated, unless it has an unfinished part.
- What a season's parts add up to, and so the card's count and just which parts are refused.
- The estimates, which are compared with a model that costs each square meter separately.
- Which follow-ups get hours ahead of other follow-ups, which new starts ahead of other new starts, and the hours that would cover everything.
- Which promises are kept when not all can be, what the other jobs then get, and when a promised part has its turn. That's compared with a model of the rules under "Promising a job".
- Which marked treatment gets the part, and that a mark changes no whole job unless it's on a promised new start. That's compared with trying every area.
- That a board with no parts, marks or promises gives the answers that it did before there were any. The older tests keep their figures for that.
- The forecast. One test follows the plan season by season on generated boards, and checks that each patch's forecast comes true to the hour, unless it warns that no treatment can be in time. Those boards have any seeding months, parts, marks, promises, several visits in a season, and visits and hours in the open one. Another does the same where hours are short and some patches are never started.
- The work order's advice on when to go, which is tried for every set of seeding months in every month.
- That growing months change neither the plan nor the forecast, and that overdue warnings leave the plan and the map's seed alone.
- Saving, undo and backups, opening an older board, downloading an unreadable one, and that a form is refused if another tab has changed what it shows.
- That each Undo takes back one step, that a form's months follow its species, and that toasts keep clear of every dialog in windows of seven sizes.
- The forms, and all that the page draws. Page tests compare the example's figures, lists and drawings with answers that were worked out by hand, and read back the cards, the map's seed and the work order on generated boards.

## Treating a patch in parts

- **"Treated part of it"** is logged with its area. For the column, seed, clearing and overdue warnings it counts as plants left standing, so only "Treated the plants" finishes a patch.
- **Parts add up** within a season, from its last full treatment. One that would bring them to the whole area is refused. If other edits do that, 1 m² is left.
- **A job covers the ground that's left** this season. A patch that has had a part, but never a full treatment, gets **Carry on**, which is a follow-up.
- **Ground is gained** from the same end each season. When a season ends unfinished, what its parts covered gains a season of control, and the rest loses one. A job's cost is added up exactly, and rounded up once.
- **Work in stages** marks a patch until a steward unmarks it. Whole jobs get hours first, unless the patch is promised. What's left goes to one part: as many whole m² as fit, of the first marked treatment that waits only because it doesn't fit, and of which 1 m² does. A follow-up that gets only a part is still short of hours, so nothing new is started except to keep a promise. The hours that "would cover everything" count finishing every job.
- **The forecast** takes a partly treated patch to seed this season, and to be finished in time in the next. It says so.

Decisions of detail:

- Visits are ordered by month, and then as they were logged. A part that's filled in before a full treatment adds to nothing, so it's refused only if it alone is the whole area.
- A part's row gives its own area and the patch's, as in "100 of 620 m²". If parts are already logged that season, the row says how much they covered too.
- Only the work order's **Log visit** starts with the planned part. The card's and the sheet's start with "Treated the plants".
- Once a new start's part is logged, the rest is a follow-up, so it takes hours ahead of the plan's other new starts. Promising those starts keeps them in the plan. If the partly treated patch is promised too, its rest still goes ahead of them.
- The forecast also calls a patch partly treated if its last part was in an earlier season, and it hasn't been finished or found empty since.

## Promising a job

- **Promised jobs are first in line** for the season's hours, whatever their kind, and in the usual order among themselves. The other jobs share what's left as usual.
- **A promised new start comes with the upstream jobs that it still waits for,** in its turn among the promises, and even while a follow-up is short of hours. Those jobs don't say "Promised". If together they don't fit, or one is set aside, none of them goes first for its sake. Other new starts still wait for the follow-ups.
- **A promised treatment that's marked Work in stages,** and doesn't fit whole, gets its part after the follow-ups that fit and before the remaining new starts. If it's still waiting for upstream then, it's only first in line for what's left at the end.
- **A promise changes only who gets hours.** A job's kind, its estimate and the sorting of the work order stay the same, and so does every visit, link and column. A board with no promises is planned as it was before there were any.
- **A promise belongs to the patch, for one season.** It stays when a visit is logged or the patch is edited. The card and the row say "Promised", but only while a job is due.
- **Promising a patch brings it back** if it's set aside, and setting it aside takes the promise back.

Decisions of detail:

- A promised job that doesn't fit whole is passed over, so a later promise that does fit comes before its part.
- A promise doesn't bring a part of a marked patch upstream forward, since only a whole job there lets the promised start go ahead.
- Each season keeps its own promises, so nothing that's done in 2028 changes those that reopening 2027 brings back.
- The waiting list keeps its usual order.

## Decisions where the brief was silent

- A season is a calendar year, and stays open until a steward closes it. Visits can be filled in for earlier seasons. Dates are trusted, so visits and closed seasons may run ahead of the calendar.
- "Inspected, and found none" is accepted only in the species' growing months, which the work order gives for each inspection and spot check. Other findings are accepted in any month. Starting species and new ones grow from April to October, and those on older boards and backups get all twelve months.
- **The growing months are only checked as a visit is logged.** Visits that are already logged count as before, even if the months or the patch's species change. So a winter walk on an older board still counts until someone removes it.
- Choosing another species on a patch's form ticks that species' seeding months, and going back to the saved species restores the saved months. Neither happens once a month has been changed by hand since the form was opened.
- A skipped season starts the count again. The season in which a patch was found is never empty.
- Clearing is a steward's choice, once it's earned. A patch can be cleared while seed is buried in it or still arriving. Its card says so, and the plan proposes spot checks until the seed is spent.
- Seed rides past patches of other species, and past finished ones. Removing a patch removes its links, and doesn't join up its neighbors.
- **Removing a patch asks first** if another would lose an upstream patch of its own species, even one whose seed is spent. The question names each that would. It also says to link around the gap if water would no longer run between two patches that remain, whatever their species. If the board changes meanwhile so that the question would differ, it's asked again. Other removals take one press.
- A removed patch's hours stay counted as worked, each in its own season. They don't stop an earlier season from being reopened. Removing a single visit gives its hours back, so correct a mistaken visit before removing its patch.
- A patch sets seed unless it's treated before its seeding months. A crop that runs over the new year counts from its first month, but plants seen in its January end count as seeding too, whatever is done later. A crop that starts in January can't be beaten, so that patch is re-treated until a visit finds it empty. The forecast warns of that, and a season can't start in another month.
- A patch that was treated last season, and has no visit in this one, is **overdue** while it's set aside, and in any case from its first seeding month. That's November for a crop that runs from November to January, and it goes by the month that the work order marks. The patches that it could reseed say "May be resupplied". It's only a warning: the map's seed, the buried seed's dates and the plan stay as they are until the season is closed. A patch whose plants were seen standing after last season's treatment isn't called overdue, since it's shown as seeding already.
- If a season is closed with no visit to a patch that last had plants, it's taken to have seeded.
- A first treatment takes the species' rate. Each season of control halves that, and each season of neglect doubles it back. An inspection takes an hour for every 500 m², and no treatment takes less than inspecting its own area.
- Hours go to inspections, re-treatments, spot checks, **Carry on** jobs and new starts, in that order. Within each, they go first to the patch with the most finished ones below it. Follow-ups get hours first, and **Promise** and **Set aside** are the ways round that.
- A job says "Too late for this season's seed" after its patch's last seeding month of the year, so never between two crops, or for one that runs into December.
- A start may be proposed below a patch that was treated too late.
- **Set aside** leaves a patch out of one season's plan. If it had plants at the last look, new starts of its species below it still wait, though the plan never stops a visit from being logged.
- The forecast assumes that later visits are all made in time, and that no more seed arrives after this season. It says when that is too hopeful: below an unstarted patch, or where a crop starts in January, so that no treatment can be in time.
- **Toasts keep clear of an open sheet or form.** They move to the top left, and scroll there if there are too many. In a narrow window, sheets and forms always leave a strip free for them along the top, so that no button moves as a toast comes or goes. A sheet's last three buttons stay in view while its log scrolls.
- The board stays in the browser's ordinary storage, where a crash can lose the last minute's changes. Backups cover that.

## Limits

These are known, and the owner has chosen to leave them.

- **Another tab's change ends Undo** in this one. "Undo that" then points to an Undo that's disabled, and what was removed can't be brought back.
- **A patch remembers only the last season that it was set aside in.** If it's set aside in 2027 and again in 2028, reopening 2027 puts it back in that plan.
- **A whole treatment that's filled in for an earlier season** is offered the open season's hours, so check them.
- **Nothing says when the calendar has passed the open season.** Next year's inspection can then be logged into a skipped season, and help to clear a patch. If a season is closed early, the visit form starts at the next January.
- **A treatment in winter counts as in time,** even before the species has begun to grow.
- **Inspections are still proposed after the growing months,** when an empty one can't be logged in the current month.
- **Plants that keep coming up don't extend the buried seed's date,** if they're treated in time. The plan then allows hours only to inspect the patch.
- **A start can be proposed below a job that's already too late** for this season's seed. That job's row still says that it protects the patch.
- **Cutting a patch's size to less than the season's parts** leaves 1 m² to treat, with no warning.
- **A double click on a one-press "Remove patch"** can land on "Undo that", and bring the patch back.
- **The help on "Species and rules"** gives the order of hours for a board with no promises.

## Stet's parts

The page uses the look, sortable, data_table, undo, uploads, icons, and the dialog, toasts, tabs, menus, tooltips, shortcuts and combobox widgets. It leaves two that might have fitted:

- **zoomable, for the map.** That starts by fitting the whole picture in its frame, where a long stream's names would be too small to read. The map scrolls instead.
- **data_table, for the work order and a patch's log.** Their order is their meaning, so they're plain lists that can't be sorted.

The map is a diagram. Where water forks, even among six patches, a side channel may pass behind a patch that it doesn't join. A patch's sheet lists its real links.
