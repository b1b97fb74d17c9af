// Where a record is pasted, or opened from a file.
import icons { Icon }
import router
import uploads
import extra/code_view
import widgets/dialog
import ../examples/examples { Example }
import ../record/header { Key }
import ../record/reader { Problem }
import ../session

// It outlasts the dialog, so that closing that by mistake loses nothing.
var draft = ""
var last_processed = ""

// Nothing is stored, so a reload would lose these.
task guard_against_leaving {
  run while session.has_own_record or not @draft.is_blank()

  await router.ask_before_leaving("Leave, and lose what you pasted?")
}

pub view PasteDialog(on.close) {
  // The text that was last refused, and why. That only shows until the text is changed.
  var refusal: (Text, Problem)? = none
  live problem: Problem? = if @refusal is some((text, why)) and text == @draft { why } else { none }

  fn process() {
    session.open_text(@draft) catch why {
      @refusal = (@draft, why)
      return
    }

    @last_processed = replace(edit @draft, "")
    on.close()
  }

  fn refuse(message: Str) { @refusal = (@draft, Problem { message }) }

  action open_file(files: List<File>) {
    restart if running

    if files.size > 1 {
      refuse("Open one file at a time. If a record is in several, paste them one after another.")
      return
    }

    file = files.first() else return
    text = await Files.read_text(file) else {
      refuse("{Files.name(file)} isn't a text file in UTF-8.")
      return
    }

    if @draft.is_blank() {
      @draft = text
      process()
    } else {
      refuse(
        "A file would replace the text that's here. Clear that first, or paste the file's text in."
      )
    }
  }

  <dialog.Dialog class="paste" aria-labelledby="paste-title" on.close={on.close()}>
    <h2 id="paste-title">"Paste a record"</h2>
    if session.has_own_edits {
      <p class="muted">
        "Your record's trim and strikes are kept only if the rate and counts stay the same."
      </p>
    }
    <div class="sides">
      <uploads.DropZone on.files={open_file(value)}>
        <code_view.CodeField
          aria-label="The record's text"
          autofocus
          value={edit @draft}
          marks={marks_for(@draft, @problem)}
        />
      </uploads.DropZone>
      <FormatGuide/>
    </div>
    if @problem is some(problem) {
      <p class="alert danger" role="alert">
        if problem.line is some(line) {
          "Line {line}: {problem.message}"
        } else {
          {problem.message}
        }
      </p>
    }
    <footer>
      <uploads.FileButton multiple={false} on.files={open_file(value)}>
        <Icon name={icons.folder_open}/>"Open a file"
      </uploads.FileButton>
      if @draft.is_blank() and not @last_processed.is_empty() {
        <button class="ghost" on.click={@draft = @last_processed}>"Edit your last record"</button>
      } else if @draft.is_blank() {
        <button class="ghost" on.click={@draft = Example.coast.text()}>"Fill in an example"</button>
      } else {
        <button class="ghost" on.click={@draft = ""}>"Clear"</button>
      }
      <button class="cancel" on.click={on.close()}>"Cancel"</button>
      <button class="primary" on.click={process()}>"Process"</button>
    </footer>
  </dialog.Dialog>
}

fn marks_for(text: Str, problem: Problem?) -> List<code_view.Mark> {
  line = (problem else return []).line else return []
  [code_view.Mark { line, start: 0, end: text.lines()[line - 1].size }]
}

view FormatGuide() {
  <div class="guide">
    <h3>"First, the station"</h3>
    <dl>
      for key in Key.all {
        <dt><code>{key.example}</code></dt>
        <dd>{key.meaning}</dd>
      }
    </dl>
    <h3>"Then its packets, in any order"</h3>
    <dl>
      <dt><code>"X 12.50 231 228 235 …"</code></dt>
      <dd>
        "a channel, a time in seconds or as a timestamp, and its counts. Y is a quarter turn clockwise from X, and Z is up"
      </dd>
      <dt><code>"12.50, 231, -380, 517"</code></dt>
      <dd>"or a spreadsheet's rows of time, X, Y and Z. The times can be left out"</dd>
    </dl>
  </div>
}
