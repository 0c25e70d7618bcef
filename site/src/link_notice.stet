// The notice that stands above a street that isn't yours.
import ./editor
import ./keeping

pub view LinkNotice() {
  if not keeping.is_own_street {
    <div class="alert warning link-notice">
      <p>"This street came from a link, and isn't saved here."</p>
      <button on.click={editor.make_mine()}>"Make this mine"</button>
    </div>
  }
}
