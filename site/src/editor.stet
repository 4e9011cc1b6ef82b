// The dialog in which a club pastes its ratings.
import icons { Icon }
import router
import uploads
import widgets/dialog
import ./allowance
import ./club
import ./preview { Preview }
import ./reading { Reading, Source }
import ./sample
import ./saving
import ./slips

const example = "Name, Dune, Emma, Beloved\nAda, 2, 5, 4\nKenji, 5, , 3\nMaya, , 3, 5"

type Outcome = ready(Reading) | refused(reading.Problem)

var is_open = false

// The draft outlasts a slip of Escape or a click outside. Only Cancel throws it away.
var draft = Source { text: "" }

// What the draft began as. A link, an Undo or another tab may have changed the page's ratings
// since.
var original = Source { text: "" }
live has_changes = @draft != @original
var is_file_unreadable = false

task guard_draft {
  run while @has_changes

  await router.ask_before_leaving("Leave without growing the ratings that you've changed?")
}

fn open() {
  if not @has_changes { (@draft, @original) = (club.source, club.source) }
  (@is_open, @is_file_unreadable) = (true, false)
}

fn close(keeps_draft: Bool) {
  if not keeps_draft { @draft = @original }
  @is_open = false
}

fn try_reading(source: Source) -> Outcome {
  :ready(reading.read(source) catch problem { return :refused(problem) })
}

action open_file(file: File) {
  restart if running

  contents = await Files.read_text(file)
  @is_file_unreadable = contents is none
  if contents is some(text) { @draft.text = text }
}

pub view Editor() {
  <button class="primary" on.click={open()}>
    <Icon name={icons.clipboard_paste}/>
    match club.origin {
      :made_up => "Paste your ratings"
      :own => "Edit your ratings"
      :shared => "Edit these ratings"
    }
  </button>
  if @is_open {
    <dialog.Dialog class="editor" aria-label="Your club's ratings" on.close={close(true)}>
      <Form/>
    </dialog.Dialog>
  }
}

view Form() {
  live outcome = try_reading(@draft)
  live has_zeros = match @outcome {
    :ready(found) => found.has_zeros()
    :refused(problem) => problem == :only_zeros
  }

  fn submit() {
    if @outcome is not :ready(_) { return }
    saving.plant(@draft, allowance.is_on)
    close(false)
  }

  <form on.submit={submit()}>
    <h2>"Your club's ratings"</h2>
    <p class="muted">
      "Copy them from a spreadsheet, with the titles along the top and a row for each member. "
      "Leave a cell blank if someone hasn't read a book. It all stays in your browser."
    </p>
    <Field/>
    // The choice that had a table refused has to stay, so that it can be unticked.
    if @outcome is :ready(_) or @has_zeros { <Choices has_zeros={@has_zeros}/> }
    match @outcome {
      :ready(found) => <Preview as_read={found.sheet.table} slips={slips.find(@draft, found)}/>
      :refused(:empty) => <p class="muted">{reading.Problem.empty.message()}</p>
      :refused(problem) => <p class="alert danger" role="alert">{problem.message()}</p>
    }
    if saving.has_saved_other_than(@original) {
      <p class="alert warning replacing" role="alert">
        "Growing this tree will replace the ratings that are saved in this browser, which aren't the "
        "ones that you're editing."
      </p>
    }
    <footer>
      if club.origin == :own {
        <button
          type="button"
          class="ghost"
          on.click={
            saving.forget()
            close(false)
          }
        >
          "Forget my ratings"
        </button>
      }
      <button type="button" on.click={close(false)}>"Cancel"</button>
      <button class="primary" disabled={@outcome is not :ready(_)}>"Grow the tree"</button>
    </footer>
  </form>
}

view Field() {
  <uploads.DropZone class="stack" on.files={if value.first() is some(file) { open_file(file) }}>
    <textarea
      autofocus
      aria-label="Ratings"
      wrap="off"
      spellcheck="false"
      placeholder={example}
      value={edit @draft.text}
    ></textarea>
    <div class="row">
      <uploads.FileButton
        class="small"
        accept=".csv,.tsv,.txt"
        multiple={false}
        on.files={if value.first() is some(file) { open_file(file) }}
      >
        "Open a CSV file"
      </uploads.FileButton>
      if @draft.text.is_blank() {
        <button type="button" class="small" on.click={@draft = sample.source()}>
          "Start from the sample"
        </button>
      }
    </div>
    if @is_file_unreadable {
      <p class="alert danger" role="alert">
        "That file isn't UTF-8 text. Try copying its cells here."
      </p>
    }
  </uploads.DropZone>
}

// The choices that could change how the text is understood.
view Choices(has_zeros: Bool) {
  <label>
    <input type="checkbox" checked={edit @draft.has_books_in_rows}/>
    "My rows are books, and my columns are members"
  </label>
  if has_zeros {
    <label>
      <input type="checkbox" checked={edit @draft.is_zero_blank}/>
      "A 0 means that they haven't rated it"
    </label>
  }
}
