import icons { Icon }
import widgets/dialog
import widgets/shortcuts
import ../keys

pub view Help() {
  var is_open = false

  <button class="ghost small" aria-label="How to play" on.click={@is_open = true}>
    <Icon name={icons.book_open}/><span class="wide-only">"How to play"</span>
  </button>
  if @is_open {
    <dialog.Dialog class="help" aria-label="How to play" on.close={@is_open = false}>
      <section>
        // The focus would otherwise go to the button, and scroll a short window past the words.
        <h2 tabindex="-1" autofocus>"How to play"</h2>
        <p>
          "The owner has drawn two plans of one room. Cut turntables into the plan for visitors, and turn them until it looks like the plan for after dark."
        </p>
        <ol>
          <li><b>"Cut. "</b>"Press a peg on either plan, and drag outward."</li>
          <li>
            <b>"Turn. "</b>
            "Drag the brass handle round, in steps of 30°. Everything inside the circle turns, walls and all. Until it's turned, you can also drag from anywhere inside it but a chalked peg. Drag its number to move it. Any other drag cuts, even from its rim."
          </li>
          <li>
            <b>"Order. "</b>
            "Turntables turn one after another. Drag their cards to change which goes first. With the keys, Tab to a card's dots, and press Space, the arrows and Space again."
          </li>
          <li>
            <b>"Work backward. "</b>
            "Switch this on, and a new circle goes past the marker in your list. Turn it back on the plan for after dark, to uncover the circles before it. The cards before the marker are made on the plan for visitors, so you can work from both ends and meet in the middle. Earlier and Later move the marker, which changes only what you see."
          </li>
          <li>
            <b>"Pull. "</b>"When the plans match, the candlestick swivels the room back and forth."
          </li>
        </ol>
        <p>
          "Look for arcs in the plan for after dark. The last circle is always whole, and any turns that give the same picture will do."
        </p>
        <p>
          "To set a room for a friend, turn one to six overlapping circles, and choose “From my cards” in the New room menu. Your cards become the owner's turns in the Guest Room. Then send your friend its address."
        </p>
        <button class="primary" on.click={@is_open = false}>"To work"</button>
      </section>
      <section>
        <h3>"Keys"</h3>
        <shortcuts.Sheet commands={keys.commands}/>
      </section>
    </dialog.Dialog>
  }
}
