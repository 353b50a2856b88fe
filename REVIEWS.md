# Reviews

## January 9, 2027, at 786980e

The cases start from the example in March 2027, and each was seen in Chromium. A plan's four figures are its hours already worked, for follow-ups, for new starts and unplanned.

### Bugs, worst first

**1. A promised start waits while a start that nobody promised gets its hours.**

- Input: enter 130 h, and promise Trailhead ditch, which is then on the work order. Promise Sycamore bar too.
- Right answer: Trailhead ditch stays. The ticket says that promised jobs are first in line and the others share what's left. It has nothing upstream, and both promises (21 h and 18 h), Quarry Road culvert above Sycamore bar (68 h) and every follow-up (18 h) come to 125 h. README.md lets a promise give way only where it would leave another without its upstream work, and here it needn't. The page finds that plan, 0, 18, 107 and 5, if Quarry Road culvert is promised as well.
- What it did: the plan is 0, 18, 111 and 1. Trailhead ditch waits, with "Promised" and "It doesn't fit in the 1 h left", while Beaver pond, an unpromised new start with no promise below it, gets 25 h. No row says what else to promise.

**2. Undoing a change of hours can also undo the step before it.**

- Input: enter 50 h, promise Trailhead ditch, press "Take back", enter 60 h, and press Undo once.
- Right answer: 50 h with nothing promised, and a plan of 0, 18, 25 and 7. Only the hours were changed by the last step.
- What it did: 50 h with Trailhead ditch promised again, and a plan of 0, 18, 21 and 11, so Beaver pond is off the work order. Nothing says so. Redo goes straight to 60 h.
- Two more inputs. Enter 50 h, close 2027, reopen it, enter 60 h and Undo: the board is in 2028. Enter 55 h, take a backup, start a new board, open the backup, enter 60 h and Undo: the restored board is replaced by the empty one, until Redo.

**3. Reopening a season can lose what was set aside in it.**

- Input: set Beaver pond aside, which gives 0, 18, 21 and 41. Close 2027, set Beaver pond aside in 2028 too, and reopen 2027.
- Right answer: it's still set aside for 2027, with the same plan. Nobody brought it back, and setting aside is for one season's plan. A promise does survive this.
- What it did: Beaver pond is on 2027's work order, and the plan is 0, 18, 46 and 16. Nothing says so.

### For the owner to decide

These look deliberate, or follow from a rule, but could hurt a steward.

1. **Should a promise pass to the work that it needs upstream?** With 100 h, promise Sycamore bar. It and Quarry Road culvert would take 86 h, but both wait while two unpromised starts get 46 h. Make Old mill race 9,000 m², and they wait with 89 h unplanned, because a follow-up is short of hours, which the ticket says doesn't hold up a promised start. The row does say to promise Quarry Road culvert too.
2. **Should a promised job's part come before unpromised jobs?** With 64 h, mark Quarry Road culvert "Work in stages" and promise it. It gets nothing, and all 64 h go to unpromised work.
3. **Should logging a promised part push out other promises?** In the ticket's case 5, promise Quarry Road culvert as well, and log its planned part. Its "Carry on" takes 52 h, and Beaver pond and Trailhead ditch both wait, though they're promised. That's "today's order" among promises, but the ticket also says that promising those starts keeps them in the plan.
4. **Should removing a patch forget the seed that it has already shed?** Remove Beaver pond, as if its land were sold. Heron flats goes from "Buried seed may last to 2029" to "Buried seed should be spent", and loses its spot check, with no warning.
5. **Should "Carry on" wait for upstream?** Log 1 m² at Sycamore bar. Its other 18 h are then proposed, while Quarry Road culvert waits and reseeds it.
6. **Should a winter treatment count as in time?** Log Beaver pond as treated in January, before balsam grows. It stops resupplying Footbridge bend, and no more is due there that season.
7. **Should inspections be proposed once the growing months are over?** In November, six are on the work order, and the visit form refuses to log an empty inspection in that month.

### What else was tried, with nothing wrong

- Clearing after a skipped season, two inspections in one season, and removing an old inspection from a cleared patch.
- Double clicks on "Save visit", "Start 2028" and "Set aside", shortcuts pressed inside a form, full storage, and closing the season in one tab under another's visit form.
- Backups that are empty or cut short, or that have a loop, a repeated id, an unlisted species, no area or visits in the future. Each was refused.
- Odd names and notes, on a patch of 1,000,000 m² that was found in 1900, and the plan at 360 px wide.
- A chain of 300 patches, with none, half or all promised. Opening it and changing the hours five times took 6 s at most.
- 13,000 promises on 6,000 random boards, through the rules alone. None cost its own job any hours.
