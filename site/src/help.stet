// The sheet that explains the experiment.
import icons { Icon }
import widgets/dialog
import widgets/shortcuts
import ./keys

var is_open = false

pub fn open() { @is_open = true }

pub view Help() {
  <button aria-label="How it works" data-tip="How it works" data-tip-side="top" on.click={open()}>
    <Icon name={icons.circle_question_mark}/>
  </button>
  if @is_open {
    <dialog.Dialog aria-label="About the experiment" on.close={@is_open = false}>
      // The focus would otherwise start at the button, and scroll a short window to the end.
      <h2 tabindex="-1" autofocus>"How it works"</h2>
      <p>"Red cabbage juice turns pink in acid, and blue, green and then yellow in alkali."</p>
      <div class="scale"><span>"Soapy"</span><span>"Neither"</span><span>"Sour"</span></div>
      <p>
        "Where the two meet they cancel, one for one, and fizz. The stronger side pushes the border back."
      </p>
      <p>
        "Buffer soaks up either liquid until it's full, and stays purple until then. "
        "Draw something in it, let it dry, and drip on it to see it again. "
        "A secret must be drawn on purple jelly, since buffer turns pink or green back to purple. "
        "Drawing sends the child away, until you switch “Play by itself” on again. "
        "Once a drawing has melted away, the other liquid brings it back."
      </p>
      <p>
        "The tester reads the jelly at its tip, and puts nothing on it. Point it, hold a finger down, or aim it with the arrows. "
        "It says Sour, Soapy or Neither, as on the scale above. "
        "On buffer that's still purple, it says how full that is, and past 100% the color shows. "
        "Buffer fills from its edge, so keep the tester there and watch. "
        "In a hunt, it can't sense a secret until color has reached it."
      </p>
      <p>
        "A secret is found once it stands out in purple, with color nearly all the way round its outside. "
        "Find them all, and your score says how many drops and lumps it took, and whether the child helped."
      </p>
      <h3>"Hide your own"</h3>
      <p>
        "Choose “Make a hunt” under Fresh tray. Draw a secret and name it, then press “Next secret”, for up to six. "
        "Shaded jelly is too close to another secret to take paint. "
        "The gauge shows the buffer that's left, and “Undo” takes back a stroke and its buffer. "
        "This browser keeps your work until you “Start over”."
      </p>
      <p>
        "“Hide them” pours a tray with your secrets in it. "
        "Press “Copy link” and send it to a friend, who gets the same hunt from its start. A reload starts it again too."
      </p>
      <h3>"Keys"</h3>
      <p>"With a keyboard, Tab to the tray, aim with the arrows, and hold Space."</p>
      <shortcuts.Sheet commands={keys.commands}/>
      <button class="primary" on.click={@is_open = false}>"Back to the jelly"</button>
    </dialog.Dialog>
  }
}
