# Reviews

Each review is as it was written. Bugs 1 and 2 of both have since been fixed. The owner has answered the first's questions 1 and 2, and removing a patch now asks first in the cases of its question 4 and the second's question 2. The other findings stay, and README.md gives them as rules or as limits.

## January 9, 2027, at 786980e

The cases start from the example in March 2027, and each was seen in Chromium. A plan's four figures are its hours already worked, for follow-ups, for new starts and unplanned.

### Bugs, worst first

**1. A promised start waits while a start that nobody promised gets its hours.**

- Input: enter 130 h, and promise Trailhead ditch, which is then on the work order. Promise Sycamore bar too.
- Right answer: Trailhead ditch stays. The ticket says that promised jobs are first in line and the others share what's left. It has nothing upstream, and both promises (21 h and 18 h), Quarry Road culvert above Sycamore bar (68 h) and every follow-up (18 h) come to 125 h. README.md lets a promise give way only where it would leave another without its upstream work, and here it needn't. The page finds that plan, 0, 18, 107 and 5, if Quarry Road culvert is promised as well.
- What it did: the plan is 0, 18, 111 and 1. Trailhead ditch waits, with "Promised" and "It doesn't fit in the 1 h left", while Beaver pond, an unpromised new start with no promise below it, gets 25 h. No row says what else to promise.

**2. Undoing a change of hours can also undo the step before it.**

- Input: enter 50 h, promise Trailhead ditch, press "Take back", enter 60 h, and press Undo once.
- Right answer: 50 h with nothing promised, and a plan of 0, 18, 25 and 7. Only the hours were changed by the last step.
- What it did: 50 h with Trailhead ditch promised again, and a plan of 0, 18, 21 and 11, so Beaver pond is off the work order. Nothing says so. Redo goes straight to 60 h.
- Two more inputs. Enter 50 h, close 2027, reopen it, enter 60 h and Undo: the board is in 2028. Enter 55 h, take a backup, start a new board, open the backup, enter 60 h and Undo: the restored board is replaced by the empty one, until Redo.

**3. Reopening a season can lose what was set aside in it.**

- Input: set Beaver pond aside, which gives 0, 18, 21 and 41. Close 2027, set Beaver pond aside in 2028 too, and reopen 2027.
- Right answer: it's still set aside for 2027, with the same plan. Nobody brought it back, and setting aside is for one season's plan. A promise does survive this.
- What it did: Beaver pond is on 2027's work order, and the plan is 0, 18, 46 and 16. Nothing says so.

### For the owner to decide

These look deliberate, or follow from a rule, but could hurt a steward.

1. **Should a promise pass to the work that it needs upstream?** With 100 h, promise Sycamore bar. It and Quarry Road culvert would take 86 h, but both wait while two unpromised starts get 46 h. Make Old mill race 9,000 m², and they wait with 89 h unplanned, because a follow-up is short of hours, which the ticket says doesn't hold up a promised start. The row does say to promise Quarry Road culvert too.
2. **Should a promised job's part come before unpromised jobs?** With 64 h, mark Quarry Road culvert "Work in stages" and promise it. It gets nothing, and all 64 h go to unpromised work.
3. **Should logging a promised part push out other promises?** In the ticket's case 5, promise Quarry Road culvert as well, and log its planned part. Its "Carry on" takes 52 h, and Beaver pond and Trailhead ditch both wait, though they're promised. That's "today's order" among promises, but the ticket also says that promising those starts keeps them in the plan.
4. **Should removing a patch forget the seed that it has already shed?** Remove Beaver pond, as if its land were sold. Heron flats goes from "Buried seed may last to 2029" to "Buried seed should be spent", and loses its spot check, with no warning.
5. **Should "Carry on" wait for upstream?** Log 1 m² at Sycamore bar. Its other 18 h are then proposed, while Quarry Road culvert waits and reseeds it.
6. **Should a winter treatment count as in time?** Log Beaver pond as treated in January, before balsam grows. It stops resupplying Footbridge bend, and no more is due there that season.
7. **Should inspections be proposed once the growing months are over?** In November, six are on the work order, and the visit form refuses to log an empty inspection in that month.

### What else was tried, with nothing wrong

- Clearing after a skipped season, two inspections in one season, and removing an old inspection from a cleared patch.
- Double clicks on "Save visit", "Start 2028" and "Set aside", shortcuts pressed inside a form, full storage, and closing the season in one tab under another's visit form.
- Backups that are empty or cut short, or that have a loop, a repeated id, an unlisted species, no area or visits in the future. Each was refused.
- Odd names and notes, on a patch of 1,000,000 m² that was found in 1900, and the plan at 360 px wide.
- A chain of 300 patches, with none, half or all promised. Opening it and changing the hours five times took 6 s at most.
- 13,000 promises on 6,000 random boards, through the rules alone. None cost its own job any hours.

## January 9, 2027, a second review, at ab8c007

This looked where the first didn't. The code is the same, so that review's three bugs are still open. The cases start from the example in March 2027 unless they say otherwise, and each was seen in Chromium, on the released site.

### Bugs, worst first

**1. A patch whose species is corrected can keep the old weed's seeding months.**

- Input: on "Species and rules", add August to Japanese stiltgrass's seeding months. Then edit Trailhead ditch, change its species to Garlic mustard, and save without touching the months.
- Right answer: it seeds Jun–Aug. Nobody gave this patch months of its own, and it does get Jun–Aug if the first step is left out. The page asks stewards to replace the starting figures, so that step is an ordinary one.
- What it did: the garlic mustard "seeds Sep–Nov". The form's boxes stay as they were, with no warning. With 200 h the work order says "Go before September", and a treatment in August is called "in time, before seed falls in September".

**2. A toast hides a sheet's buttons, and puts "Undo that" where "Remove patch" is.**

- Input: in a window of 1366 by 768, open Spring seep and press "Remove patch". Within 10 seconds, open Willow oxbow and press in the same place.
- Right answer: the sheet's "Remove patch" can be seen and pressed, and both patches are gone.
- What it did: the first removal's toast covers the button, so the press lands on "Undo that". Spring seep comes back behind the sheet with no message, and Willow oxbow stays. It's the same on a phone of 390 by 800, where the toast covers nearly all of the sheet's three buttons. Other toasts cover "Edit patch" too, as after logging a visit.

**3. After a change in another tab, "Undo that" sends the steward to an Undo that's disabled.**

- Input: open the page in two tabs. Remove Old mill race in the first, enter 70 h in the second, and press "Undo that" in the first.
- Right answer: the patch comes back, or the page says that it can't be brought back.
- What it did: it says "The board has changed since then. Step back with Undo at the top of the page." That button is disabled. The second tab's Undo takes back only the hours, so the patch and its visits are gone for good. README.md doesn't say that another tab's change ends Undo.

**4. A treatment that's filled in for an earlier season is given the open season's hours.**

- Input: remove Fern hollow's visit of May 2025, which was its first treatment and took 16 h. Log "Treated the plants" again for May 2025, and keep the hours that the form suggests.
- Right answer: 16 h, since a first treatment takes the species' rate. The same form suggests 16 h for a part of 519 of its 520 m² in 2025.
- What it did: it suggests 8 h, and the log keeps that. Or log a part of 600 m² at Beaver pond in 2027, and then choose 2026 for a whole treatment: it suggests 1 h for all 620 m², where 25 h is right.

### For the owner to decide

These look deliberate, or follow from a rule, but could hurt a steward.

1. **Should the page say when the calendar has passed the open season?** Leave 2027 open until May 2028, with no visit to Canoe launch. Log that day's empty inspection and choose May, leaving the form's season at 2027, since it offers no 2028. The skipped season now counts, and the card offers "Mark cleared". Nothing says that it's time to close 2027. The other way round, close 2027 in October and treat Beaver pond that day: the form starts at January 2028, and calls it in time.
2. **Should removing a patch cut the stream for other species?** Remove Old mill race, which is garlic mustard. Beaver pond's balsam is still seeding above it, but Footbridge bend and Heron flats both go to "Buried seed should be spent", and Heron flats loses its spot check. The toast says only "Removed Old mill race and its links."
3. **Should plants that keep coming up count against "Buried seed should be spent"?** On a new board, add 2,000 m² of balsam, and treat it each May from 2027 to 2030. From 2029 on, its card says that the seed should be spent, and the plan allows 4 h to inspect it. The visit form's own estimate for treating it is 20 h in 2029, and 10 h in 2030.
4. **Should a start be proposed below a job that's already too late?** In November, with 150 h, the plan starts Quarry Road culvert and then Sycamore bar below it. The culvert's row says both "Protects Sycamore bar and Canoe launch" and "Too late for this season's seed".
5. **Should the size be asked about when it's cut to less than the season's parts?** Log 400 of Beaver pond's 620 m², and change its size to the 220 m² that still stand. "Carry on" drops from 9 h to 1 h, with "219 of 220 m² treated", and the form gives no warning.

### What else was tried, with nothing wrong

- 400 random boards in the browser, against a model written for this review: which cards are cleared or resupplied, the buried seed's dates, the limit on hours, the work order's order, and starts below standing plants.
- Logging the work order job by job at its estimates, on 21 plans with and without promises. No other job came or went.
- Printing to PDF in light and dark mode, dragging by touch, Undo in the middle of a drag, Ctrl+K, and removing patches or replacing the board from the plan.
- Double clicks on "Promise" where the row moves, and on removing a visit or a species. Where the row stays put, the second click takes the promise back, and a toast says so.
- Numbers such as 1,000, 12.5, 1e2 and 100001, names that look alike, half-typed links, and seasons 1900 and 2999.
- Choosing the same backup twice, a backup with a byte order mark and Windows line ends, and working on over an unreadable board, which was kept.
- 1,000 linked patches with up to 15 years of visits. Opening the board, saving a visit or a patch, and changing the hours each took under 2 s.
