// Where the director orders the sections and chooses where the drummers rejoin.
import calls
import extra/sortable
import widgets/dialog
import ../../share/parade { Entry, Parade, Rejoin, moved }
import ../../share/wording { clock, meters, pace }
import ../../src/directing
import ./approval_bar { ApprovalBar }
import ./section_label { SectionLabel }
import ./shell { Shell }
import ./totals { Totals }

view OrderScreen() at "/order" in Shell {
  live saved = await Server.directing.get_parade()

  // The director's choices show at once, and go back if they're refused.
  live moves = Server.directing.move.pending.map(call => (call.args.id, call.args.ahead_of))
  live rejoin = Server.directing.set_rejoin.pending.last()?.args.rejoin else @saved.rejoin
  live parade = Parade { ..@saved, lineup: after_moves(@saved.lineup, @moves), rejoin: @rejoin }
  live board = sortable.board(
    [@parade.lineup],
    entry => entry.id,
    entry => entry.section.name,
    on.move: Server.directing.move(value.id, value.before),
  )

  // A section that's being held is drawn in its new place before any move is sent.
  live is_unsaved = @parade != @saved or @board.holding is not none

  <title>"The order"</title>
  <header>
    <hgroup>
      <h1>"The order"</h1>
      <p>
        "Drag a section to move it, or press its handle, use the arrow keys and then press Enter."
      </p>
    </hgroup>
    if not @parade.lineup.is_empty() { <StartOver parade={@parade}/> }
    <a class="button" href="/new-section">"Add a section"</a>
  </header>
  if @parade.lineup.is_empty() {
    <p class="empty">"There are no sections to put in order yet."</p>
    return
  }

  <ApprovalBar parade={@parade} may_approve={true} is_unsaved={@is_unsaved}/>
  <Totals parade={@parade}/>
  <div class="desk">
    <sortable.Column board={@board} index={0} label="Starting order">
      view row(entry) { <OrderRow parade={@parade} entry={entry}/> }
    </sortable.Column>
    <aside class="card stack">
      <h2>"The drummers' stop"</h2>
      <StopChoice parade={@parade}/>
      <Strip parade={@parade} is_at_finish={false}/>
      <Strip parade={@parade} is_at_finish={true}/>
    </aside>
  </div>
}

fn after_moves(lineup: [Entry], moves: [(Text, Text?)]) -> List<Entry> {
  var order = lineup.map(entry => entry.id)
  for (id, ahead_of) in moves { order = moved(order, id, ahead_of) }
  lineup.sorted_by(entry => order.find(entry.id) else order.size)
}

view StartOver(parade: Parade) {
  live decision = calls.deciding_on(parade.revision)

  <button
    class="ghost"
    on.click={
      detail = "The leaders would have to enter them again. This can't be undone."
      if await dialog.confirm(
        "Remove every section?",
        detail,
        accept: "Remove them all",
        is_destructive: true,
      ) {
        await Server.directing.clear(@decision.seen)
      }
    }
  >
    "Start over"
  </button>
}

view OrderRow(parade: Parade, entry: Entry) {
  index = parade.index_of(entry.id) else return

  <div class="order-row">
    <SectionLabel section={entry.section} index={index}>
      <strong>{entry.section.name}</strong>
    </SectionLabel>
    <div class="row">
      if parade.stop() is some(stop) {
        if index == stop.drummers { <span class="badge primary">"Waits in the bay"</span> }
        if index == stop.behind {
          <span class="badge primary">"Drummers rejoin behind"</span>
        } else if stop.is_passed_by(index) {
          <span class="badge">"Passes the drummers"</span>
        }
      }
    </div>
    <div class="two-lines figures">
      <span>{meters(entry.section.length())}</span>
      <small>
        "finishes {clock(parade.course.start, parade.procession().finish_second(index))}"
      </small>
    </div>
  </div>
}

view StopChoice(parade: Parade) {
  if parade.drummers_index() is some(drummers) {
    <label>
      "The drummers rejoin"
      <select
        value={option_for(parade.rejoin)}
        on.change={Server.directing.set_rejoin(rejoin_for(value))}
      >
        <option value="no_stop">"Nowhere, as they don't stop"</option>
        for entry in parade.lineup[drummers + 1..] {
          <option value={entry.id}>"Behind {entry.section.name}"</option>
        }
        <option value="last">"At the very end"</option>

        // This is only for as long as a move or a choice is waiting to be refused.
        if parade.rejoin is :behind(id) and parade.stop() is none {
          <option value={id} disabled>"Behind a section that doesn't follow them"</option>
        }
      </select>
    </label>
    if parade.procession().stop_times() is some(times) {
      <p class="muted">
        "They wait for {wording.elapsed(times.rejoins - times.steps_in)}. The sections that pass them speed up to {pace(times.closing_pace)} to close the gap."
      </p>
    }
  } else {
    <p class="muted">"Once the drummers have been added, you can choose where they rejoin."</p>
  }
}

fn option_for(rejoin: Rejoin) -> Text {
  match rejoin {
    :no_stop => "no_stop"
    :last => "last"
    :behind(id) => id
  }
}

fn rejoin_for(option: Text) -> Rejoin {
  match option {
    "no_stop" => :no_stop
    "last" => :last
    else => :behind(option)
  }
}

// The whole parade to scale, heading to the right. Its units are centimeters.
view Strip(parade: Parade, is_at_finish: Bool) {
  live procession = parade.procession()

  length = @procession.length()
  caption = if is_at_finish { "At the finish" } else { "At the start" }

  <figure class={if is_at_finish { "at-finish" } else { "at-start" }}>
    <figcaption>"{caption}: {meters(length)} →"</figcaption>
    <svg viewBox="0 0 {length} 10" preserveAspectRatio="none" role="img" aria-label={caption}>
      for index, entry in parade.lineup {
        section = entry.section
        offset = if is_at_finish {
          @procession.finish_offset(index)
        } else {
          @procession.start_offset(index)
        }
        margin = if section.is_drummers() { 0 } else { 2 }
        <rect
          class="color-{section.color.name}"
          data-tip={section.name}
          x={length - offset - section.length()}
          y={margin}
          width={section.length()}
          height={10 - 2 * margin}
        />
      }
    </svg>
  </figure>
}
