// The box where the typist gives something that he wrote.
import icons { Icon }
import widgets/dialog { AlertDialog }
import ../rules/own_text { Refusal }
import ../session
import ./practice
import ./wording { text_size }

pub view MyText() {
  var is_open = false

  // The focus would go back to the button, and his next Space would press it.
  fn close() {
    @is_open = false
    practice.focus_field()
  }

  <button class="ghost small" on.click={@is_open = true}>
    <Icon name={icons.file_text}/>"My text"
  </button>
  if @is_open { <TextBox on.close={close()}/> }
}

// A stray click outside this kind of dialog doesn't lose what he has typed.
view TextBox(on.close) {
  var draft = ""
  var refusal: Refusal? = none

  fn use_draft() {
    text = own_text.read(@draft) catch why {
      @refusal = why
      return
    }

    session.use_text(text)
    on.close()
  }

  <AlertDialog aria-label="Your own text" class="text-box" on.close={on.close()}>
    <h2>"My text"</h2>
    <form on.submit={use_draft()}>
      <p>
        "Paste or type at least {own_text.least_words} words. Lines will use them, and work on the "
        "pairs that cost you most. Only the words and their counts are saved, in this browser."
      </p>
      if session.has_text {
        <p>"Your text has {text_size(session.my_text)}. A new one replaces it."</p>
      }
      <label>
        "Something that you wrote"
        <textarea
          autofocus
          autocomplete="off"
          spellcheck="false"
          value={edit @draft}
          on.input={@refusal = none}
        ></textarea>
      </label>
      if @refusal is some(why) { <p class="alert danger" role="alert">{reason(why)}</p> }
      <footer>
        if session.has_text {
          <button
            type="button"
            class="ghost remove"
            on.click={
              session.remove_text()
              on.close()
            }
          >
            "Remove my text"
          </button>
        }
        <button type="button" on.click={on.close()}>"Cancel"</button>
        <button class="primary">"Use this text"</button>
      </footer>
    </form>
  </AlertDialog>
}

fn reason(refusal: Refusal) -> Text {
  match refusal {
    :too_few(words) => "That's too few words. It has {words}, and needs {own_text.least_words}. A word is 2 to 16 of the letters A to Z."
    :too_long(characters) => "That's too long. It has {characters.with_commas()} characters, and the most is {own_text.most_characters.with_commas()}."
  }
}
