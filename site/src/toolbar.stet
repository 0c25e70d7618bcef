// The buttons above the street, which act on all of it.
import icons { Icon }
import ./editor
import ./help
import ./sharing

pub view Toolbar() {
  <div class="toolbar">
    <Tool label="New street" icon={icons.dices} on.click={editor.reseed()}/>
    <Tool
      label="Sweep up"
      icon={icons.brush_cleaning}
      disabled={editor.street.is_bare()}
      on.click={editor.sweep()}
    />
    <Tool
      label="Undo"
      icon={icons.undo_2}
      disabled={not editor.history.can_undo()}
      on.click={editor.step_back()}
    />
    <Tool
      label="Redo"
      icon={icons.redo_2}
      disabled={not editor.history.can_redo()}
      on.click={editor.step_forward()}
    />
    <Tool label="Share" icon={icons.link} on.click={sharing.share(editor.route)}/>
    <Tool label="Help" icon={icons.circle_question_mark} on.click={help.open()}/>
  </div>
}

view Tool(label: Str, icon: icons.Drawing, ...button) {
  <button class="ghost" ...><Icon name={icon}/>{label}</button>
}
