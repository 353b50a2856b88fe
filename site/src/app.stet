// A stewardship board that carries weed patches from found to cleared over several seasons.
import widgets/dialog
import widgets/shortcuts
import widgets/tabs
import widgets/toasts
import widgets/tooltips
import ./commands
import ./dialogs
import ./state
import ./views/backup_dialog { BackupDialog }
import ./views/board_forms { NewBoardForm, RenameForm }
import ./views/board_screen { BoardScreen }
import ./views/close_season_form { CloseSeasonForm }
import ./views/patch_form { PatchForm }
import ./views/patch_sheet { PatchSheet }
import ./views/plan_screen { PlanScreen }
import ./views/species_form { SpeciesForm }
import ./views/species_screen { SpeciesScreen }
import ./views/top_bar { Banners, TopBar }
import ./views/visit_form { VisitForm }

view Page() {
  var listener = shortcuts.Listener()

  <div
    class="page"
    on.keydown={if @listener.press(event, commands.all) is some(order) { commands.run(order) }}
  >
    <TopBar/>
    <Banners/>
    <main>
      <tabs.Tabs
        id="screens"
        aria-label="Screens"
        items={commands.Screen.all}
        selected={commands.screen}
        on.select={commands.run(:show(value))}
      >
        view label(tab) { {tab.label} }
      </tabs.Tabs>
      <tabs.Panel id="screens">
        match commands.screen {
          :board => <BoardScreen/>
          :plan => <PlanScreen/>
          :species => <SpeciesScreen/>
        }
      </tabs.Panel>
    </main>
    if dialogs.sheet is some(id) and state.status_of(id) is some(status) {
      <PatchSheet status={status}/>
    }
    if dialogs.form is some(form) { <OpenForm form={form}/> }
    <dialog.ConfirmDialog/>
    <toasts.ToastList/>
    <tooltips.Tooltips/>
  </div>
}

view OpenForm(form: dialogs.Form) {
  match form {
    :new_species => <SpeciesForm key="new" saved={none}/>
    :edit_species(id) => if state.board.species.first_where(it => it.id == id) is some(kind) {
      <SpeciesForm key={id} saved={kind}/>
    }
    :new_board => <NewBoardForm/>
    :finder => <Finder/>
    :rename => <RenameForm/>
    :backups => <BackupDialog/>
    :close_season(season) => <CloseSeasonForm key={season} season={season}/>
    :new_patch => <PatchForm key="new" saved={none}/>
    :edit_patch(id) => if state.board.patch(id) is some(patch) {
      <PatchForm key={id} saved={copy patch}/>
    }
    :visit(id, finding) => if state.status_of(id) is some(status) {
      <VisitForm key={id} status={status} expected={finding}/>
    }
  }
}

view Finder() {
  <shortcuts.Palette
    commands={commands.all.filter(command => command.id != :find)}
    on.run={commands.run(value)}
    on.close={if dialogs.form == :finder { dialogs.close() }}
  />
}
