// A stewardship board that carries weed patches from found to cleared over several seasons.
import widgets/tooltips
import ./state
import ./views/columns { Columns }

view Page() {
  <div class="page">
    <h1>{state.board.name}</h1>
    <main><Columns/></main>
    <tooltips.Tooltips/>
  </div>
}
