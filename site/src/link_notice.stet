// The notice that stands above a route that isn't yours.
import ./editor
import ./keeping

pub view LinkNotice() {
  if not keeping.is_own_route {
    <div class="alert warning link-notice">
      <p>"This {editor.route.noun()} came from a link, and isn't saved here."</p>
      <button on.click={editor.make_mine()}>"Make this mine"</button>
    </div>
  }
}
