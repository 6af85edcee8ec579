// The page of help, which ends with a list of the shortcuts.
import widgets/dialog
import widgets/shortcuts
import ../keyboard
import ../status { Status }

pub view Help(status: Status, on.close) {
  <dialog.Dialog class="help" aria-label="How the press works" on.close={on.close()}>
    <header>
      <h2>"How the press works"</h2>
      <button class="primary" on.click={on.close()}>"Back to the press"</button>
    </header>
    <p>
      "You want a sheet of stamps that's evenly inked. Wherever two surfaces touch, their cells split the ink between them, from the dabbers at the top down to the paper."
    </p>
    <p>
      "The plate takes ink from a roller only where it's raised. That leaves its picture on the roller, which comes around again and prints a ghost."
    </p>
    <p>
      "A dabber's new color blends in slowly. To change at once, press Fresh ink, the paint bucket beside the wash. The old ink goes to the rag, and each dabber re-inks its stripe as thickly as it lay, so far as its key and the flow allow."
    </p>
    <h3>"The ink desk"</h3>
    <p>
      "A picture takes more ink from some stripes than from others. So each dabber has a key, which feeds its own stripe with 0 to 150% of the flow. Stripe 1 is along the sheet's bottom edge, and pointing at a key marks its band."
    </p>
    <p>
      "The bars show how much ink each stripe of the two large sheets got, where 100 is one full color and the notch is your target. A sheet's strength is the same over all of it. Under three quarters of the target it's marked pale, and can't be Best."
    </p>
    <p>
      "Correct sets the keys from the latest sheet. Ink is slow to settle, so it waits for thirty sheets after a wash, and for ten after Fresh ink, a ready-made train, or a change to the plate, the train or the dabbers. Where two waits overlap, the one that ends later stands. In a small window, the Desk button unfolds the desk."
    </p>
    <h3>"Things to try"</h3>
    <ul>
      <li>"Put more rollers on the plate, of different sizes, and feed each from the train."</li>
      <li>
        "Resize the roller on the plate, and watch the ghost move. It falls one turn of that roller after its stamp."
      </li>
      <li>"Load the Stripes train, and set one roller sliding to blend it into a rainbow."</li>
      <li>"Shut off the ink flow, wash the press, and follow one dab all the way to the paper."</li>
      <li>"Load the Cat and the Grand train, and press Correct each time the ink has settled."</li>
      <li>"Click a sheet to keep it beside the latest, and then change something."</li>
    </ul>
    <h3>"The keyboard"</h3>
    <p>"Tab to the picture to point with the arrow keys. Space is the mouse's button there."</p>
    <shortcuts.Sheet commands={keyboard.commands(status)}/>
  </dialog.Dialog>
}
