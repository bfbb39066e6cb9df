// What she brought to today. It's handed only that, so it doesn't change until tomorrow.
import icons { Icon }
import widgets/dialog
import ../rules/dawn { Dawn }
import ../voices/her_learning
import ./controls

pub view Learned(dawn: Dawn, on.close) {
  <dialog.Dialog class="learned" aria-label="What she has learned" on.close={on.close()}>
    <h2>"What she has learned"</h2>
    <h3>"What his noes have meant, before today"</h3>
    <dl class="lessons">
      for no in her_learning.noes {
        <dt><Icon name={controls.icon(no)}/>{controls.label(no)}</dt>
        <dd>{her_learning.meanings(dawn, no)}</dd>
      }
    </dl>
    <h3>"What I met yesterday"</h3>
    <ul class="meetings">
      for line in her_learning.yesterday(dawn) { <li>{line}</li> }
    </ul>
    <footer class="button-row"><button on.click={on.close()}>"Close"</button></footer>
  </dialog.Dialog>
}
