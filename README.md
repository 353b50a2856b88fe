# Invasive Weed Patch Board

A board for land trust stewards that carries weed patches from found to cleared over several seasons, and orders the work so that upstream patches don't reseed finished ones. It runs in the browser, with no server. It's written in Stet, whose pages are experimental, and has only been tried in Chromium.

    stet run --watch    # serves it at http://127.0.0.1:8080 (needs Node 22.15 or later)
    stet prove          # proves the claims
    stet test           # runs the tests
    stet release        # writes the site to site/dist

## Using it

It opens on an example creek. Play with that, or choose **Start your own board**.

- **Board.** Add each patch with its size, species, seeding months and links. The map shows seed drifting down to the patches that it resupplies. Drag a card to another column, or press **Log visit**, to record what you did. A card's name opens its log.
- **Season plan.** Enter the volunteer hours. You get a work order to print, the reason why anything has to wait, and the hours that each new start commits you to in later seasons.
- **Species and rules.** Set how long each weed's seed lasts, how many empty seasons clear it, and how fast your crew treats it. The starting figures are rough guesses, and not expert guidance.
- **Close the season** when the year's work is done.

The board is kept only in this browser, so download a backup from the menu now and then. Ctrl+Z undoes, and Ctrl+K finds a patch or a command.

## The rules, and what's proved

The rules are in site/src/rules, which has no vars or views.

1. **A patch is cleared only after its species' number of empty seasons in a row,** with no plant seen since. A season counts only if someone inspected the patch and nobody saw a plant in it, so a skipped one doesn't. The column is worked out from the visits each time, so this holds after any edit, and for any file that's opened. It's also proved that a history with such a run can always be signed off. (history.stet, survey.stet)
2. **Reseeding follows only the entered links and the same species.** A patch's sources are exactly the seeding patches of its species from which a chain of links leads to it. Whether a patch is seeding is only tested. (stream.stet, survey.stet)
3. **Proposed work never exceeds the season's hours,** less those that its visits have already used. If those have run over, nothing is proposed. This is about the estimates, which are only tested. (plan.stet)
4. **No new start is proposed below a patch that would reseed it,** unless that has been treated this season or its treatment is in the same plan. This rests on the same tested rule for whether a patch is seeding. (plan.stet)
5. **Follow-ups come first.** In dividing the hours, nothing new is funded while a follow-up waits, every job is either funded or listed as waiting, and one that's said not to fit really doesn't. Finding which jobs are due, and leaving out those that are set aside, is only tested. (budget.stet)

Links never make a loop, which is checked each time that they're saved or loaded.

Everything else is only tested: how long buried seed may last, the order of the work, the forecast, saving, and all that the page draws. One test follows the plan season by season on generated boards, and checks that the forecast comes true to the hour. The page tests compare the figures, lists and drawings with answers that were worked out by hand.

## Where the brief was silent

- A season is a calendar year, and stays open until a steward closes it. Visits can be filled in for earlier seasons.
- A skipped season starts the count again. The season in which a patch was found is never empty.
- Clearing is a steward's choice, once it's earned. A patch can be cleared while seed is buried in it or still arriving. Its card says so, and the plan proposes spot checks until the seed is spent.
- Seed rides past patches of other species, and past finished ones. Removing a patch removes its links and its logged hours, and doesn't join up its neighbors.
- A patch sets seed unless it's treated before its seeding months. If a season is closed with no visit to a patch that last had plants, it's taken to have seeded.
- A first treatment takes the species' rate. Each season of control halves that, and each season of neglect doubles it back. An inspection takes an hour for every 500 m², and no treatment takes less.
- Hours go to inspections, re-treatments, spot checks and new starts, in that order. Within each, they go first to the patch with the most finished ones below it. Jobs aren't split, so enter a very large patch as several.
- **Set aside** leaves a patch out of one season's plan. New starts below it still wait, though any visit can be logged whatever the plan says.
- The forecast assumes that later visits are all made in time, and that no more seed arrives after this season. It says when that is too hopeful: below an unstarted patch, or where a crop starts in January, so that no treatment can be in time.

## Stet's parts

The page uses the look, sortable, data_table, undo, uploads, icons, and the dialog, toasts, tabs, menus, tooltips, shortcuts and combobox widgets. It leaves two that might have fitted:

- **zoomable, for the map.** That starts by fitting the whole picture in its frame, where a long stream's names would be too small to read. The map scrolls instead.
- **data_table, for the work order and a patch's log.** Their order is their meaning, so they're plain lists that can't be sorted.

The map is a diagram, and on a crowded one a side channel may pass behind a patch that it doesn't join. A patch's sheet lists its real links.
