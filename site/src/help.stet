// The sheet that explains the page.
import widgets/dialog

pub var is_open = false

pub fn open() { @is_open = true }

// Its children come after the explanation.
pub view Help(children: view()) {
  if @is_open {
    <dialog.Dialog aria-label="How the street works" on.close={@is_open = false}>
      <div class="stack">
        // With the focus on the button, a sheet that's taller than the window would open at its
        // end.
        <h2 tabindex="-1" autofocus>"How the street works"</h2>
        <p>
          <b>"Walnuts are notes. "</b>
          "Each lane is a voice, and each dash is half a beat. Tap a dash and a crow drops a walnut there. Tap it again to clear it."
        </p>
        <p>
          <b>"Wheels are rhythm. "</b>
          "Every axle cracks every walnut that it crosses, so a bus plays yours twice and a truck makes a roll of it."
        </p>
        <p>
          <b>"Signs are the tune. "</b>
          "A crack lights the sign in line with it, which hums its note."
        </p>
        <p>
          <b>"Swing is the feel. "</b>
          "It's the share of each beat that its first half takes, so above 50% this street's steps 2, 4, 6 and so on come late."
        </p>
        <p>
          <b>"Red is the breakdown. "</b>
          "Call it, and the light changes as soon as the traffic has room to stop."
        </p>
        <p>
          <b>"The route is the song. "</b>
          "Each lettered leg plays its street for one green, and every red leads to the next. Your edits go to the street that's lit. Tap a leg to show it, or to make it next while the music plays. Stay here repeats it."
        </p>
        <p>
          <b>"Plan up to 16 legs through six streets. "</b>
          "Add repeats a street or copies this one. To move a leg, drag it, or press its dotted handle and then tap its new place or use the arrows and Enter. A street goes when you remove its last leg."
        </p>
        children()
        <button on.click={@is_open = false}>"Back to the street"</button>
      </div>
    </dialog.Dialog>
  }
}
