// The notices that each window has yet to be sent.
part of state

// A window with this many unsent notices gets no progress reports, and its waiting operations don't
// start. That bounds the memory that a slow reader can take.
const max_unsent_notices = 500

const hearer_wakeups = tasks.Notify.new()

// Wakes a window's hearer (see talk.stet), which then looks for itself at what there is to do. A
// read can wait on just one key, so this one serves for everything.
pub fn hearer_wakeup(window: WindowId) -> tasks.Notify { hearer_wakeups.derive(Int(window)) }

data Outbox {
  // This is a plain list, since a full server can't add rows to a table (see memory.stet).
  notices: List<Frozen<Notice>> = [],
  notices_taken: Size = 0,  // by its connection, which has yet to send them
  account_bytes: Int = 0,   // in both of those
  is_paused: Bool = false,  // Its operations take no steps (see pause.stet).
}

pub fn State.has_notices(self, window: WindowId) -> Bool {
  not @outboxes.at(window).notices.is_empty()
}

// The caller has to send these, and then pass each to `mark_sent`.
pub fn State.take_notices(edit self, window: WindowId) -> List<Frozen<Notice>> {
  claim identical(result, (old @outboxes).at(window).notices)

  edit outbox = @outboxes.at_to_edit(window)
  outbox.notices_taken += outbox.notices.size
  replace(edit outbox.notices, [])
}

pub fn State.mark_sent(edit self, window: WindowId, notice: Notice) {
  edit outbox = @outboxes.get_to_edit(window) else return  // It has closed meanwhile.
  outbox.notices_taken -= 1
  if notice is :account(page) { outbox.account_bytes -= page.items.sum(memory.line_bytes) }
}

pub fn State.set_paused(edit self, window: WindowId, is_paused: Bool) {
  @outboxes.at_to_edit(window).is_paused = is_paused
}

// The lines of accounts that a window has yet to be sent.
spec fn State.unsent_lines(self, window: WindowId) -> [Line] {
  if @outboxes.get(window) is some(outbox) {
    outbox.notices.flat_map(notice => notice.account_lines())
  } else {
    []
  }
}

spec fn State.keeps_unsent_lines(self, earlier: State) -> Bool {
  every window: WindowId {
    earlier.unsent_lines(window).is_prefix_of(@unsent_lines(window))
  }
}

fn State.tell(edit self, edit tx: Tx, window: WindowId, take notice: Notice) {
  claim @keeps_unsent_lines(old self)
  claim @unsent_lines(window) == (old self).unsent_lines(window) + (old notice).account_lines()
  claim identical(self, State { ..old self, outboxes: @outboxes })

  @outboxes.at_to_edit(window).notices.push(Frozen.of(notice))
  tx.wake_all(hearer_wakeup(window))
}

fn State.is_behind(self, window: WindowId) -> Bool {
  outbox = @outboxes.at(window)
  outbox.notices.size + outbox.notices_taken >= max_unsent_notices
}
