// The pages that the browser keeps running, out of sight, for Back and Forward.
//
// Once a tab has been by way of another site, Chromium may have its kept pages in another process.
// That one's copy of the tab's storage goes stale, and stays so through a reload, so they can't
// catch up. But Chromium drops a kept page that's sent a message, and Back then loads it afresh.
import browser

const channel_name = "kept pages"

task listen_while_kept {
  loop {
    leaving = await window.next_pagehide()
    if leaving.persisted { _ = await BroadcastChannel(channel_name).next_message() }
  }
}

pub fn drop_all() {
  if window.history.length < 2 { return }
  channel = BroadcastChannel(channel_name)
  channel.post_message(none)
  channel.close()
}
