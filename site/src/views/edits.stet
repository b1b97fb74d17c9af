// Where the record is trimmed and its counts are struck out, in step 1.
import ../record/station { Channel }
import ../record/stretch { read_stretch }
import ../record/strikes { Strike }
import ../session
import ../words/numbers { plain }
import ../words/times { describe_strike, time_of }

pub view Edits() {
  <div class="edits">
    <TrimForm/>
    <StrikeForm/>
    <StrikeList/>
  </div>
}

view Refusal() {
  timeline = session.record.timeline

  <p class="alert danger" role="alert">
    "Give a start from 0 to {time_of(timeline, timeline.size - 1)}, and an end in seconds that isn't before it."
  </p>
}

// It's tied to text, so that what isn't a number is told what's accepted too.
view TimeField(label: Str, edit text: Text) {
  <label>
    {label}
    <span class="input">
      <input aria-label={label} inputmode="decimal" value={edit @text}/><span>"s"</span>
    </span>
  </label>
}

view TrimForm() {
  var start = "", end = "", is_refused = false

  fn show_what_is_kept() {
    timeline = session.record.timeline
    kept = session.cleanup.kept(timeline)
    (@start, @end) = (plain(timeline.seconds(kept.from)), plain(timeline.seconds(kept.to - 1)))
    @is_refused = false
  }

  task follow_the_trim {
    restart on session.cleanup.trim

    show_what_is_kept()
  }

  fn trim() {
    typed = read_stretch(session.record.timeline, @start, @end)
    @is_refused = typed is none
    kept = typed else return
    session.trim_to(kept)
    show_what_is_kept()
  }

  fn trim_to_view() {
    session.trim_to_view()
    show_what_is_kept()
  }

  <form id="trim" aria-labelledby="trim-title" on.submit={trim()}>
    <h3 id="trim-title">"Trim the record"</h3>
    <div class="fields">
      <TimeField label="Keep from" text={edit @start}/>
      <TimeField label="Keep to" text={edit @end}/>
    </div>
    <div class="row">
      <button class="small">"Trim"</button>
      <button type="button" class="small" on.click={trim_to_view()}>"Trim to the view"</button>
      if session.cleanup.trim is not none {
        <button type="button" class="link" on.click={session.undo_trim()}>"Undo the trim"</button>
      }
    </div>
    if @is_refused { <Refusal/> }
  </form>
}

view StrikeForm() {
  var channel: Channel? = :x
  var start = "", end = "", is_refused = false

  fn strike() {
    typed = read_stretch(session.record.timeline, @start, @end)
    @is_refused = typed is none
    span = typed else return
    session.strike_out(Strike { span, channel: @channel })
    (@start, @end) = ("", "")
  }

  <form id="strike" aria-labelledby="strike-title" on.submit={strike()}>
    <h3 id="strike-title">"Strike out bad counts"</h3>
    <div class="fields">
      <label>
        "On channel"
        <select value={edit @channel}>
          for choice in Channel.all { <option value={choice.name}>{choice.label}</option> }
          <option value="">"All three"</option>
        </select>
      </label>
      <TimeField label="Strike from" text={edit @start}/>
      <TimeField label="Strike to" text={edit @end}/>
    </div>
    <div class="row"><button class="small">"Strike out"</button></div>
    if @is_refused { <Refusal/> }
  </form>
}

view StrikeList() {
  <div id="strikes" role="group" aria-labelledby="strikes-title" tabindex="-1">
    <h3 id="strikes-title">"Strikes"</h3>
    if session.cleanup.strikes.is_empty() {
      <p class="muted">
        "Nothing is struck out. What you strike is filled and marked, like a gap."
      </p>
    } else {
      <ul>
        for strike in session.cleanup.strikes key strike {
          name = describe_strike(session.record.timeline, strike)
          <li>
            <span>{name}</span>
            <button
              class="link"
              aria-label="Undo the strike on {name}"
              on.click={session.undo_strike(strike)}
            >
              "Undo"
            </button>
          </li>
        }
      </ul>
    }
  </div>
}
