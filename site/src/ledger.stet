// The stored logbook, which other modules can read and add to, but not change. package.stet keeps
// them from the files that it's stored in. No claim sees what's done to `log`, so keep this small.
import page
import storage
import ./rules/logbook { Entry, Retrieval }

live log = storage.records<Entry>("logbook")

pub live entries = @log.all.values()

pub live retrieval: Retrieval = if @log.is_unavailable {
  :refused
} else if @log.is_loading {
  :pending
} else {
  :finished(@log.unreadable.size)
}

// A new key replaces no entry, whether that's damaged, still unread, or from another tab.
pub fn write(entry: Entry) { @log.set(page.uuid(), entry) }
