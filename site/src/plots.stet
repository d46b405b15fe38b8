// How the work on each problem is kept until the tab is closed. A tab's history may hold several
// pages of this site, which share its storage but each have their own vars.
//
// - For a look at another problem, `turn_to` shelves the whole of the work, with its instruments,
//   its Undo and its debrief.
// - For a reload, `store` writes the plot to the tab's storage whenever it changes, and `resumed`
//   reads it back.
// - For Back and Forward, the browser may show a page that it had kept running, whose work has
//   since been overtaken on another. `catch_up` then replaces that work. Where it couldn't,
//   `drop_kept_pages` has already made sure that the page is loaded afresh.
//
// app.stet holds the work that's open, so its tasks call `store` and `catch_up`.
import browser
import json
import ./desk/work { Plot, Work }
import ./rules/syllabus { Assignment }

var shelved = Map<Assignment, Work>()

// What was stored for each problem when this page last had it open.
var last_seen = Map<Assignment, Text?>()

// Returns the work on the other problem.
pub fn turn_to(assignment: Assignment, current: Work) -> Work {
  @shelved[current.assignment] = current
  @shelved.swap_remove(assignment) else resumed(current.another(assignment))
}

fn plot_key(of: Assignment) -> Text { "plot/{of.chart}/{of.exercise.name}/{of.level.name}" }
fn stored_plot(of: Assignment) -> Text? { Storage.get(:session, plot_key(of)) }

// If the browser has no room, the plot is still on this page until it's reloaded.
pub fn store(plotted: Work) {
  _ = Storage.set(:session, plot_key(plotted.assignment), json.encode(plotted.plot()))
  stored = stored_plot(plotted.assignment)
  if @last_seen.get(plotted.assignment) is some(earlier) and earlier != stored { drop_kept_pages() }
  @last_seen[plotted.assignment] = stored
}

// Gives fresh work whatever was plotted on its problem before a reload, or on another page.
pub fn resumed(take fresh: Work) -> Work {
  text = stored_plot(fresh.assignment) else return fresh
  if json.try_decode<Plot>(text) is some(earlier) { fresh.resume(earlier) }
  fresh
}

// Work that's been overtaken is replaced whole, since its Undo would bring back an older plot. This
// returns what replaces the open work, if anything does.
pub fn catch_up(current: Work) -> Work? {
  @shelved.retain((assignment, _) => has_seen_stored_plot(assignment))
  if has_seen_stored_plot(current.assignment) { return none }
  resumed(current.another(current.assignment))
}

// This goes by what was stored, and not by the plot on the page, so that work which there was no
// room to store doesn't count as overtaken.
fn has_seen_stored_plot(of: Assignment) -> Bool { @last_seen.get(of) == some(stored_plot(of)) }

// Once a tab has been by way of another site, Chromium may have its kept pages in another process.
// That one's copy of the tab's storage goes stale, and stays so through a reload, so they can't
// catch up. But Chromium drops a kept page that's sent a message on a channel that it listens to.
const kept_pages = "kept pages"

task listen_while_kept {
  loop {
    leaving = await window.next_pagehide()
    if leaving.persisted { _ = await BroadcastChannel(kept_pages).next_message() }
  }
}

fn drop_kept_pages() {
  // A tab with no other page in its history has none to drop, and the message would only cost other
  // tabs theirs.
  if window.history.length < 2 { return }
  channel = BroadcastChannel(kept_pages)
  channel.post_message(none)
  channel.close()
}
