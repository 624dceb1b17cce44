// One copy, move or discard, carried out a step at a time. While it runs, nothing else may change
// its sources or its destination.
part proofs/operation

import shared_state { Visitor }
import ./account { Account, Line, Outcome }
import ./clash { Choice, Clash, Consent, StandingAnswers, numbered_name }
import ./ledger { Ledger }
import ./order { Order }
import ./path { TreePath }
import ./refusal { Refusal }
import ./sequence { Sequence }
import ./tree { Entry, Kind, Transfer, Tree, is_rename }
import ./volume { Tally }
import ./walk { Walk }

// This keeps a step short when its files take no time, so that other work gets a turn.
const max_jobs_per_step = 2000

// A source, with everything below it, that's yet to be dealt with.
type Job = place(Placement) | discard(TreePath)

data Placement { source: TreePath, target: TreePath, choice: Choice? = none }

data Underway { transfer: Transfer, choice: Choice? }

pub type Operation {
  order: Frozen<Order>,
  pub readonly total: Tally = Tally {},
  pub readonly account: Account = Account(),
  jobs: Sequence<Job> = Sequence(),
  underway: Underway? = none,
  // These wait for an answer while the jobs go on. The window is asked about one at a time.
  clashes: Sequence<Clash> = Sequence(),
  questions_answered: Int = 0,
  standing: StandingAnswers = StandingAnswers(),
  // The source folders to remove at the end if they're empty, each before the one that holds it.
  opened: Sequence<Job> = Sequence(),
  pub readonly ledger: ProofOnly<Ledger>,
  pub readonly consent: ProofOnly<Consent> = proof_only(Consent {}),
  in_hand: ProofOnly<TreePath?> = proof_only(none),  // the source that's being worked on
}
  // The ledger is for this order, and agrees with the queues (see proofs/operation.stet).
  claim identical(@ledger.order, @order.value)
  // Each pending source is in exactly one place: a job, a clash, or in hand.
  claim every source: TreePath {
    times_queued(@jobs.items, @clashes.items, source) + Int(@in_hand == source)
      == Int(@ledger.pending.has(source))
  }
  claim every source: TreePath {
    @opened.items.count(job => job.source() == source) == Int(@ledger.opened.has(source))
  }
  claim every job in @jobs.items { job.is_in(@ledger) }
  claim every clash in @clashes.items { clash_is_in(@ledger, clash) }
  claim if @underway is some(underway) {
    @in_hand == underway.transfer.source and underway.is_in(@ledger)
  }
  // Only the source in hand can have been given a new name.
  claim every source: TreePath {
    if @ledger.pending.get(source) is some(target) {
      @in_hand == source or target.has_name_of(source)
    }
  }
  // **Nothing is overwritten unless I said so.** Each replacement that's done, under way or queued
  // has the window's consent, which only an answer can give.
  claim every source: TreePath {
    if @account.by_path.get(source) is some(line) and line.target is some(target) {
      is_allowed(@consent, @ledger, source, target, line.choice)
    }
  }
  claim if @underway is some(underway) {
    is_allowed(
      @consent, @ledger, underway.transfer.source, underway.transfer.target, underway.choice,
    )
  }
  claim every job in @jobs.items {
    is_allowed(@consent, @ledger, job.source(), job.target(), job.choice())
  }
  claim every job in @opened.items { job.choice() is not some(:replace) }
  // A copy has no folders to remove.
  claim @order.action is not :copy_into(_) or @opened.items.size == 0
  claim @standing.is_within(@consent)
  claim every method except [answer] { identical(@consent, old @consent) }
  claim every method {
    identical(@ledger.found, (old @ledger).found) and identical(@ledger.order, (old @ledger).order)
  }

spec fn is_allowed(
  consent: Consent,
  books: Ledger,
  source: TreePath,
  target: TreePath,
  choice: Choice?,
) -> Bool {
  choice is not some(:replace) or consent.covers(books.found, source, target)
}

// True if its ledger describes the tree. That stays so while others leave its places alone.
pub spec fn Operation.fits(self, tree: Tree) -> Bool {
  @ledger.balances(@account.by_path, tree) and (@in_hand is none) == (@underway is none)
}

// True if the account names each of the sources exactly once, and nothing else, and every line of
// it is true.
pub spec fn Operation.has_full_account(self, tree: Tree) -> Bool {
  (every place: TreePath { @account.times_named(place) == Int(@ledger.is_owed(place)) })
    and every line in @account.lines() { @ledger.is_true(line, tree) }
}

// True if it has changed only what its order holds, and has taken away no file but those that its
// account tells of.
pub spec fn Operation.follows(self, earlier: Operation, before: Tree, tree: Tree) -> Bool {
  identical(@consent, earlier.consent)
    and identical(@ledger.found, earlier.ledger.found)
    and identical(@ledger.order, earlier.ledger.order)
    and earlier.ledger.allows(earlier.account.by_path, before, @account.by_path, tree)
}

// True if it fits the same trees as the earlier one did.
pub spec fn Operation.has_books_of(self, earlier: Operation) -> Bool {
  identical(@ledger, earlier.ledger)
    and identical(@account.by_path, earlier.account.by_path)
    and @in_hand == earlier.in_hand
    and @underway == earlier.underway
}

pub spec fn Operation.has_opened_folders(self) -> Bool { @opened.items.size > 0 }

pub fn Operation.visit_tables(edit self, edit visitor: Visitor) {
  claim @has_books_of(old self)

  @jobs.visit(edit visitor)
  @clashes.visit(edit visitor)
  @opened.visit(edit visitor)
}

// Counts the work, and changes nothing yet.
pub fn Operation.new(order: Frozen<Order>, tree: Tree) -> Operation {
  // It inherits nobody's "apply to all".
  claim result.standing.is_empty() and result.consent.is_empty()
  claim identical(result.ledger.order, order.value) and identical(result.ledger.found, tree)
  claim result.fits(tree) and not result.has_opened_folders()

  var operation = Operation {
    order,
    total: count(order, tree),
    ledger: proof_only(Ledger { order: order.value, found: tree }),
  }

  for name in order.names {
    invariant operation.standing.is_empty() and not operation.has_opened_folders()
    invariant operation.consent.is_empty()
      and operation.in_hand is none
      and operation.underway is none
    invariant identical(operation.ledger.order, order.value)
      and identical(operation.ledger.found, tree)
    invariant operation.ledger.has_counted(operation.account.by_path, _rest)

    source = order.from.join(name)
    if not tree.has(source) {
      operation.account.add_missing(source)
      continue
    }

    match order.action.destination() {
      none => operation.add_last(:discard(source))
      some(into) if tree.get(into) is some(:folder) => {
        operation.add_last(:place(Placement { source, target: into.join(name) }))
      }
      some(_) => operation.account.add_all(tree, failure(source, :no_destination))
    }
  }

  proof ledger.starting(operation.ledger, operation.account.by_path)
  operation
}

fn count(order: Order, tree: Tree) -> Tally {
  var total = Tally {}
  for name in order.names {
    source = order.from.join(name)
    entry = tree.get(source) else continue
    if entry is not :folder {
      total = total.plus(entry.tally())
      continue
    }

    var walk = Walk.through(source)
    while not walk.is_over() { total = total.plus(tree.at(walk.next(tree)).tally()) }
  }

  total
}

pub fn Operation.is_finished(self) -> Bool {
  @jobs.is_empty() and @underway is none and @clashes.is_empty()
}

// The part of the total that's been dealt with, whatever the outcome.
pub fn Operation.handled(self) -> Tally {
  @account.covered.plus(Tally { bytes: @underway?.transfer.bytes_copied else 0 })
}

// Returns the account's new lines, which the caller has to send.
pub fn Operation.take_lines(edit self) -> List<Line> {
  claim identical(result, old @account.unsent) and @account.unsent.is_empty()
  claim @has_books_of(old self)

  @account.take_unsent()
}

// Does the next part of the work, copying at most `byte_limit` bytes. It takes up nothing new once
// its unsent lines fill `room` bytes.
pub fn Operation.step(edit self, edit tree: Tree, byte_limit: Size, room: Int) {
  proved require @fits(tree)
  claim @fits(tree) and @follows(old self, old tree, tree)

  // **No file is taken away** but by a move or a discard that the account tells of, or from under a
  // target that the window said to replace.
  claim every place: TreePath {
    if (old tree).file_at(place) is some(file) and tree.get(place) != file {
      @has_taken(place, file, tree) or (@has_overwritten(place) and (old self).may_overwrite(place))
    }
  }

  // **The account** is true at every step, so a moved file has arrived. At the end it's whole.
  claim every line in @account.lines() { @ledger.is_true(line, tree) }
  claim if @is_finished() { @has_full_account(tree) }

  var bytes_left = byte_limit
  for _ in 0..max_jobs_per_step {
    invariant @fits(tree) and @follows(old self, old tree, tree)

    if @underway is none {
      if @account.unsent_bytes >= room { break }
      job = @take_job() else break
      @do_job(edit tree, job)
    }

    edit underway = @underway else continue
    bytes_left -= underway.transfer.advance(bytes_left)
    if not underway.transfer.is_complete() { break }
    @finish_transfer(edit tree)
  }

  if @is_finished() { @remove_emptied_folders(edit tree) }
  proof {
    ledger.lines_are_true(@ledger, @account.by_path, tree)
    losses_are_explained(self, old self, old tree, tree)
  }
}

// True if the file was one of its sources, and has been discarded, or is whole at its target.
pub spec fn Operation.has_taken(self, place: TreePath, file: Entry, tree: Tree) -> Bool {
  @ledger.order.has_in_sources(place) and match @ledger.order.action {
    :copy_into(_) => false
    :move_into(into) => @account.by_path.get(place)?.target is some(arrival)
      and arrival.is_in(into)
      and tree.get(arrival) == file
    :discard => true
  }
}

// True if the account has a replacement of this place or a folder above it, which had consent.
pub spec fn Operation.has_overwritten(self, place: TreePath) -> Bool {
  any source: TreePath {
    @account.by_path.get(source) is some(line)
      and line.choice is some(:replace)
      and line.target is some(target)
      and place.is_in(target)
      and @consent.covers(@ledger.found, source, target)
  }
}

// True if the window has already said that this place, or a folder above it, may be replaced.
pub spec fn Operation.may_overwrite(self, place: TreePath) -> Bool {
  any target: TreePath {
    place.is_in(target) and any source: TreePath { @consent.covers(@ledger.found, source, target) }
  }
}

// Stops for good. What's done stays done, and the rest stays as it was.
pub fn Operation.cancel(edit self, edit tree: Tree) {
  proved require @fits(tree)

  // **Canceling** adds, changes and removes no file, and leaves a whole account.
  claim has_same_files(tree, old tree)
  claim @has_full_account(tree)
  claim @ledger.confines(old tree, tree)
  claim (old self).has_opened_folders()
    or every place: TreePath { tree.get(place) == (old tree).get(place) }

  if @underway.take() is some(underway) {
    tree.abandon(underway.transfer)
    proof ledger.changing_elsewhere(@ledger, @account.by_path, old tree, tree)
    @record_canceled(tree, underway.transfer.source)
  }

  while @take_any_source() is some(source) {
    invariant @fits(tree) and @underway is none and identical(@opened.items, old @opened.items)

    @record_canceled(tree, source)
  }

  @remove_emptied_folders(edit tree)
}

// Leaves the tree as `cancel` would, but writes no account, which could take a lot of memory.
pub fn Operation.abandon(self, edit tree: Tree) {
  proved require @fits(tree)
  claim has_same_files(tree, old tree) and @ledger.confines(old tree, tree)

  proof ledger.lines_are_true(@ledger, @account.by_path, tree)
  if @underway is some(underway) { tree.abandon(underway.transfer) }
  for folder in @opened.list() {
    invariant has_same_files(tree, old tree) and @ledger.confines(old tree, tree)

    _ = tree.remove_if_empty(folder.source())
  }
}

pub spec fn has_same_files(now: Tree, before: Tree) -> Bool {
  every place: TreePath { now.file_at(place) == before.file_at(place) }
}

// ## Questions

// Questions are numbered from 1, so that a repeated answer can't be taken for the next one's.
pub data Question { number: Int, clash: Clash, choices: List<Choice> }

pub fn Operation.question(self) -> Question? {
  // It describes both sides as they were found.
  claim if result is some(question) { describes(@ledger.found, question.clash) }

  clash = try @clashes.first()
  choices = Choice.all.filter(choice => clash.offers(@order, choice))
  Question { number: @questions_answered + 1, clash, choices }
}

pub fn Operation.answer(edit self, number: Int, choice: Choice, apply_to_all: Bool = false)
    fails Refusal {
  claim @has_books_of(old self)

  // The only consent that it gives is this answer's, to the question that's open.
  claim if succeeds {
    (old @clashes.items).first() is some(clash)
      and number == old @questions_answered + 1
      and identical(@consent, (old @consent).after(clash, choice, apply_to_all))
  } else {
    identical(self, old self)
  }

  question = @question() else fail Refusal.no_such_question
  if number != question.number { fail Refusal.no_such_question }
  if not question.choices.has(choice) { fail Refusal.not_offered }

  @questions_answered += 1
  @consent = proof_only(@consent.after(question.clash, choice, apply_to_all))
  @clashes.pop_front()
  if apply_to_all {
    @standing.add(question.clash, choice)
    settle_waiting(edit @clashes, edit @jobs, @standing, @order)
  }

  @jobs.push_front(settled(question.clash, choice))
}

// Turns the clashes that a standing answer covers into jobs.
fn settle_waiting(
  edit clashes: Sequence<Clash>,
  edit jobs: Sequence<Job>,
  standing: StandingAnswers,
  order: Order,
) {
  claim every source: TreePath {
    times_queued(jobs.items, clashes.items, source)
      == times_queued(old jobs.items, old clashes.items, source)
  }

  claim every clash in clashes.items { (old clashes.items).has(clash) }
  claim every job in jobs.items {
    (old jobs.items).has(job) or job.settles_one_of(old clashes.items, standing, order)
  }

  var waiting = replace(edit clashes, Sequence())
  while waiting.pop_front() is some(clash) {
    invariant every source: TreePath {
      times_queued(jobs.items, clashes.items + waiting.items, source)
        == times_queued(old jobs.items, old clashes.items, source)
    }

    invariant every each in clashes.items + waiting.items { (old clashes.items).has(each) }
    invariant every job in jobs.items {
      (old jobs.items).has(job) or job.settles_one_of(old clashes.items, standing, order)
    }

    match standing.choice_for(order, clash) {
      some(choice) => jobs.push_front(settled(clash, choice))
      none => clashes.push_back(clash)
    }
  }
}

fn settled(clash: Clash, choice: Choice) -> Job {
  :place(Placement { source: clash.source, target: clash.target, choice })
}

// ## Jobs

fn Operation.add_last(edit self, take job: Job) {
  proved require not @ledger.pending.has(job.source()) and job.is_fresh(@order)
  claim @has_queued(old self, old job)

  @ledger = proof_only(@ledger.with_job(job.source(), job.target()))
  @jobs.push_back(job)
}

fn Operation.add_first(edit self, take job: Job) {
  proved require not @ledger.pending.has(job.source()) and job.is_fresh(@order)
  claim @has_queued(old self, old job)

  @ledger = proof_only(@ledger.with_job(job.source(), job.target()))
  @jobs.push_front(job)
}

fn Operation.take_job(edit self) -> Job? {
  proved require @in_hand is none
  claim identical(self, Operation { ..old self, jobs: @jobs, in_hand: @in_hand })
  claim match result {
    some(job) => @in_hand == job.source() and job.is_in(@ledger) and @may_do(job)
    none => @in_hand is none and @jobs.items.size == 0
  }

  job = try @jobs.pop_front()
  @in_hand = proof_only(job.source())
  job
}

// Takes a job, or else a clash.
fn Operation.take_any_source(edit self) -> TreePath? {
  proved require @in_hand is none
  claim identical(self, Operation { ..old self, jobs: @jobs, clashes: @clashes, in_hand: @in_hand })
  claim @in_hand == result and (result is not none or @ledger.is_idle())

  if @take_job() is some(job) { return job.source() }
  clash = try @clashes.pop_front()
  @in_hand = proof_only(clash.source)
  clash.source
}

fn Operation.do_job(edit self, edit tree: Tree, job: Job) {
  proved require @is_at(job.source(), tree) and job.is_in(@ledger) and @may_do(job)
  claim @fits(tree) and @follows(old self, old tree, tree)

  match job {
    :place(placement) => @place(edit tree, placement) catch reason {
      @leave(tree, failure(placement.source, reason))
    }
    :discard(source) => @discard(edit tree, source)
  }
}

fn Operation.discard(edit self, edit tree: Tree, source: TreePath) {
  proved require @is_at(source, tree) and Job.discard(source).is_in(@ledger)
  claim @fits(tree) and @follows(old self, old tree, tree)

  if tree.at(source) is :folder {
    return @open_folder(tree, :discard(source), proof_only(tree))
  }

  line = Line { path: source, outcome: :discarded }
  @account.add_all(tree, line)
  tree.remove(source)
  proof ledger.discarding(@ledger, (old @account).by_path, old tree, @account.by_path, tree, line)
  @cross_off(source)
}

fn Operation.place(edit self, edit tree: Tree, placement: Placement) fails Refusal {
  proved require @is_at(placement.source, tree)
    and Job.place(placement).is_in(@ledger)
    and @may_do(:place(placement))
  claim @follows(old self, old tree, tree)
  claim if succeeds { @fits(tree) } else { @is_at(placement.source, tree) }

  Placement { source, target, choice } = placement
  proof ledger.pending_is_untouched(@ledger, @account.by_path, tree, source)
  match choice {
    none => match tree.get(target) {
      none => @place_at_free_name(edit tree, placement)
      some(existing) =>
        @settle_or_ask(Clash { source, target, incoming: tree.at(source), existing })
    }
    some(:skip) => @leave(tree, Line { path: source, outcome: :skipped, choice })
    // A folder goes as a whole here, so that the old one stays until all of the new one has
    // arrived.
    some(:replace) => @begin_transfer(edit tree, placement)
    some(:merge) => {
      if tree.at(target) is not :folder { panic("the folder to merge into has gone") }
      @open_folder(tree, :place(placement), proof_only(tree))
    }
    some(:keep_both) => @place_at_free_name(edit tree, @rename(tree, placement))
  }
}

fn Operation.settle_or_ask(edit self, take clash: Clash) {
  proved require @in_hand == clash.source and @underway is none and clash_is_in(@ledger, clash)
  claim @in_hand is none and @underway is none
  claim identical(@ledger, old @ledger) and identical(@account, old @account)

  @in_hand = proof_only(none)
  match @standing.choice_for(@order, clash) {
    some(choice) => @jobs.push_front(settled(clash, choice))
    none => @clashes.push_back(clash)
  }
}

fn Operation.place_at_free_name(edit self, edit tree: Tree, placement: Placement) fails Refusal {
  proved require placement.choice is not some(:replace)
  proved require @is_at(placement.source, tree) and placement.is_in(@ledger)
  claim @follows(old self, old tree, tree)
  claim if succeeds { @fits(tree) } else { @is_at(placement.source, tree) }

  Placement { source, target, .. } = placement
  if tree.at(source) is :folder and not is_rename(source, target, @order.is_move()) {
    tree.create(target, :folder)
    @open_folder(tree, :place(placement), proof_only(old tree))
  } else {
    @begin_transfer(edit tree, placement)
  }
}

// Finds the first numbered name that isn't taken, and that another source won't need.
fn Operation.rename(edit self, tree: Tree, placement: Placement) -> Placement fails Refusal {
  proved require @is_at(placement.source, tree)
    and placement.is_in(@ledger)
    and placement.choice is some(:keep_both)
  claim @is_at(placement.source, tree) and identical(@account, old @account)
  claim if succeeds {
    result.source == placement.source
      and result.choice == placement.choice
      and result.is_in(@ledger)
  }

  Placement { source, target, .. } = placement
  var number = 2
  loop {
    name = numbered_name(source.name(), tree.at(source).kind(), number) else fail Refusal.too_long
    candidate = target.parent().join(name)
    rival = source.parent().join(name)
    if not tree.has(candidate) and not (tree.has(rival) and @order.selects(rival)) {
      proof ledger.renaming(@ledger, @account.by_path, tree, source, candidate, rival)
      @ledger = proof_only(@ledger.with_job(source, candidate))
      return Placement { ..placement, target: candidate }
    }

    number += 1
  }
}

// Turns a folder's contents into jobs, now that there's a folder at its target. `before` is the
// tree without that folder, if it has just been made.
fn Operation.open_folder(edit self, tree: Tree, folder: Job, before: ProofOnly<Tree>) {
  proved require @is_at(folder.source(), before)
    and folder.is_on(@ledger)
    and folder.choice() is not some(:replace)
  proved require @ledger.is_ready_to_open(before, tree, folder.source(), folder.target())
  claim @fits(tree) and @follows(old self, before, tree)

  source = folder.source()
  proof ledger.pending_is_untouched(@ledger, @account.by_path, before, source)
  children = tree.contents(source)
  @cross_off(source)
  if folder is :place(placement) and not @order.is_move() {
    Placement { target, choice, .. } = placement
    @account.add(:folder, Line { path: placement.source, outcome: :copied, target, choice })
  } else {
    @ledger = proof_only(Ledger { ..@ledger, opened: @ledger.opened.with_key(source) })
    @opened.push_front(folder)
  }

  @add_children(folder, children)
  proof ledger.opening(
    (old self).ledger,
    (old @account).by_path,
    before,
    @ledger,
    @account.by_path,
    tree,
    source,
    folder.target(),
    children,
  )
}

fn Operation.add_children(edit self, folder: Job, children: [TreePath]) {
  proved require (folder is :discard(_)) == (@order.action is :discard)
  proved require every child in children {
    child.is_child_of(folder.source()) and not @ledger.pending.has(child)
  }

  proved require every j in 0..children.size {
    every i in 0..j { children[i] != children[j] }
  }

  claim @has_only_queued(old self)
  claim @ledger.has_jobs_for(children, (old self).ledger, folder.source(), folder.target())

  for done, child in reverse children {
    invariant @ledger.has_jobs_for(
      children[done..],
      (old self).ledger,
      folder.source(),
      folder.target(),
    )

    @add_first(folder.for_child(child))
  }
}

fn Job.for_child(self, child: TreePath) -> Job {
  proved require child.is_child_of(@source())
  claim result.source() == child and result.target().is_image(child, @source(), @target())
  claim result.target().has_name_of(child)

  match self {
    :place(folder) =>
      :place(Placement { source: child, target: child.rebase(folder.source, folder.target) })
    :discard(_) => :discard(child)
  }
}

fn Operation.begin_transfer(edit self, edit tree: Tree, placement: Placement) fails Refusal {
  proved require @may_do(:place(placement))
  proved require @is_at(placement.source, tree) and placement.is_in(@ledger)
  claim @follows(old self, old tree, tree)
  claim if succeeds { @fits(tree) } else { @is_at(placement.source, tree) }

  Placement { source, target, choice } = placement
  transfer = tree.begin(source, target, @order.is_move(), may_replace: choice is some(:replace))
  @underway = Underway { transfer, choice }
}

fn Operation.finish_transfer(edit self, edit tree: Tree) {
  proved require @fits(tree) and @underway is some(underway) and underway.transfer.is_complete()
  claim @fits(tree) and @follows(old self, old tree, tree)

  Underway { transfer, choice } = @underway.take() else panic("there's no transfer")
  outcome: Outcome = if transfer.is_move { :moved } else { :copied }
  line = Line { path: transfer.source, outcome, target: transfer.target, choice }
  @account.add_all(tree, line)
  tree.finish(transfer)
  proof ledger.transferring(
    @ledger,
    (old @account).by_path,
    old tree,
    @account.by_path,
    tree,
    line,
    transfer.target,
  )
  @cross_off(line.path)
}

fn Operation.remove_emptied_folders(edit self, edit tree: Tree) {
  proved require @fits(tree) and @ledger.is_idle()
  claim has_same_files(tree, old tree)
  claim @fits(tree) and @follows(old self, old tree, tree) and @has_full_account(tree)
  claim (old self).has_opened_folders() or identical(tree, old tree)

  while @opened.pop_front() is some(job) {
    invariant has_same_files(tree, old tree) and @ledger.is_idle()
    invariant @fits(tree) and @follows(old self, old tree, tree)
    invariant (old self).has_opened_folders()
      or (identical(tree, old tree) and not @has_opened_folders())

    spec before = tree
    is_empty = tree.remove_if_empty(job.source())
    line = job.closing_line(is_empty)
    proof {
      ledger.lines_are_true(@ledger, @account.by_path, before)
      ledger.closing(@ledger, @account.by_path, before, tree, Line { ..line, kind: Kind.folder })
    }

    @account.add(:folder, line)
    @ledger = proof_only(Ledger { ..@ledger, opened: @ledger.opened.without(line.path) })
  }

  proof ledger.lines_are_true(@ledger, @account.by_path, tree)
}

fn Job.closing_line(self, is_empty: Bool) -> Line {
  match self {
    :place(folder) => Line {
      path: folder.source,
      outcome: if is_empty { :moved } else { :partly_moved },
      target: folder.target,
      choice: folder.choice,
    }
    :discard(source) => Line {
      path: source,
      outcome: if is_empty { :discarded } else { :canceled },
    }
  }
}

fn Job.source(self) -> TreePath {
  match self {
    :place(placement) => placement.source
    :discard(source) => source
  }
}

// ## The account

// Accounts for the source in hand, and all below it, which stay where they are.
fn Operation.leave(edit self, tree: Tree, line: Line) {
  proved require @is_at(line.path, tree)
    and line.outcome is :skipped | :canceled | :failed
    and line.target is none
  claim @fits(tree) and @follows(old self, tree, tree)
  claim @underway is none and identical(@opened.items, old @opened.items)

  proof ledger.pending_is_untouched(@ledger, @account.by_path, tree, line.path)
  @account.add_all(tree, line)
  proof ledger.leaving(@ledger, (old @account).by_path, @account.by_path, tree, line)
  @cross_off(line.path)
}

fn failure(source: TreePath, reason: Refusal) -> Line {
  Line { path: source, outcome: :failed, reason }
}

// An operation is also canceled after a step has panicked, perhaps because a bug took its source.
fn Operation.record_canceled(edit self, tree: Tree, source: TreePath) {
  proved require @is_at(source, tree)
  claim @fits(tree) and @underway is none and identical(@opened.items, old @opened.items)

  proof ledger.pending_is_untouched(@ledger, @account.by_path, tree, source)
  if tree.has(source) {
    @leave(tree, Line { path: source, outcome: :canceled })
  } else {
    @account.add_missing(source)
  }
}

// Takes the source in hand off the ledger. This compiles to nothing.
fn Operation.cross_off(edit self, source: TreePath) {
  proved require @in_hand == source and @underway is none
  claim @in_hand is none and identical(@ledger, (old @ledger).without_job(source))
  claim identical(self, Operation { ..old self, ledger: @ledger, in_hand: @in_hand })

  @ledger = proof_only(@ledger.without_job(source))
  @in_hand = proof_only(none)
}
