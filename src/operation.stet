// One copy, move, trash or discard, from when it's accepted until it ends. Once it has started,
// it's carried out a step at a time, and nothing else may change its sources or its destination.
part sweep, proofs/operation

import shared_state { Visitor }
import ./account { Account, Line, Outcome }
import ./clash { Choice, Clash, Consent, StandingAnswers, numbered_name }
import ./ledger { Ledger, Sweep }
import ./order { Order }
import ./path { TreePath }
import ./refusal { Refusal }
import ./sequence { Sequence }
import ./tree { Batch, Entry, Kind, Transfer, Tree, is_move_within_volume }
import ./volume { Tally }
import ./walk { Walk }

// This keeps a step short when its files take no time, so that other work gets a turn.
const max_jobs_per_step = 2000

// A discard's pace, however many steps a tick takes.
const max_discards_per_tick = 2000

// A source, with everything below it, that's yet to be copied or moved.
data Placement { source: TreePath, target: TreePath, choice: Choice? = none }

data Underway { transfer: Transfer, choice: Choice? }

pub type Ending = finished | canceled | aborted

type Stage =
  | waiting     // It hasn't looked at the tree yet.
  | doing_jobs  // Only a copy or a move has any.
  | sweeping    // That's whatever else is left to do (see sweep.stet).

pub type Operation {
  order: Frozen<Order>,
  pub readonly total: Tally = Tally {},
  pub readonly account: Account = Account(),
  // A cancel or an abort sets this, at any stage, and it then never changes.
  pub readonly ending: Ending = :finished,
  stage: Stage = :waiting,
  names_reached: Size = 0,  // The order's names before this one have been taken up.
  walk: Walk = Walk(),      // the source folder that's being swept
  discards_left: Int = 0,   // in this tick
  jobs: Sequence<Placement> = Sequence(),
  underway: Underway? = none,
  // These wait for an answer while the jobs go on. The window is asked about one at a time.
  clashes: Sequence<Clash> = Sequence(),
  questions_answered: Int = 0,
  standing: StandingAnswers = StandingAnswers(),
  // The source folders to remove at the end if they're empty, each before the one that holds it.
  opened: Sequence<Placement> = Sequence(),
  pub readonly ledger: ProofOnly<Ledger>,
  pub readonly consent: ProofOnly<Consent> = proof_only(Consent {}),
  in_hand: ProofOnly<TreePath?> = proof_only(none),  // the source that's being worked on
}
  // The ledger is for this order, and agrees with the queues (see proofs/operation.stet).
  claim identical(@ledger.order, @order.value)
  // Each pending source is in exactly one place: a job, a clash, or in hand.
  claim every source: TreePath {
    times_queued(@jobs.items, @clashes.items, source) + Int(@in_hand == source)
      == Int(@ledger.pending.has(source))
  }
  claim every source: TreePath {
    @opened.items.count(job => job.source == source) == Int(@ledger.opened.has(source))
  }
  claim every job in @jobs.items { job.is_queued_in(@ledger) }
  claim every clash in @clashes.items { clash_is_in(@ledger, clash) }
  claim if @underway is some(underway) {
    @in_hand == underway.transfer.source and underway.is_in(@ledger)
  }
  // Only the source in hand can have been given a new name.
  claim every source: TreePath {
    if @ledger.pending.get(source) is some(target) {
      @in_hand == source or target.has_name_of(source)
    }
  }
  // **Nothing is overwritten unless I said so.** Each replacement that's done, under way or queued
  // has the window's consent, which only an answer can give.
  claim every source: TreePath {
    if @account.by_path.get(source) is some(line) and line.target is some(target) {
      is_allowed(@consent, @ledger, source, target, line.choice)
    }
  }
  claim if @underway is some(underway) {
    is_allowed(
      @consent, @ledger, underway.transfer.source, underway.transfer.target, underway.choice,
    )
  }
  claim every job in @jobs.items {
    is_allowed(@consent, @ledger, job.source, job.target, job.choice)
  }
  claim every job in @opened.items { job.choice is not some(:replace) }
  // Only a move has folders to remove.
  claim @order.is_move() or @opened.items.size == 0
  claim @stage is not :doing_jobs
    or (@ending is :finished and @walk.is_over() and @names_reached == @order.names.size)
  claim @standing.is_within(@consent)
  claim @has_started() or (@standing.is_empty() and @consent.is_empty() and @opened.items.size == 0)
  // Once it's stopped, it stays so.
  claim every method { old @ending is :finished or @ending == old @ending }
  claim every method except [answer] { identical(@consent, old @consent) }
  claim every method { identical(@ledger.order, (old @ledger).order) }
  claim every method except [start] {
    identical(@ledger.found, (old @ledger).found) and @has_started() == (old self).has_started()
  }

spec fn is_allowed(
  consent: Consent,
  books: Ledger,
  source: TreePath,
  target: TreePath,
  choice: Choice?,
) -> Bool {
  choice is not some(:replace) or consent.covers(books.found, source, target)
}

// True if its ledger describes the tree. That stays so while others leave its places alone.
pub spec fn Operation.fits(self, tree: Tree) -> Bool {
  (@in_hand is none) == (@underway is none) and match @stage {
    :waiting => @has_done_nothing()
    :doing_jobs => @ledger.balances(@account.by_path, tree)
    :sweeping => @underway is none and @as_sweep().balances(@account.by_path, tree)
  }
}

spec fn Operation.has_done_nothing(self) -> Bool {
  @in_hand is none
    and @names_reached == 0
    and @walk.is_over()
    and @ledger.is_idle()
    and every place: TreePath {
      not @account.by_path.has(place) and not @ledger.opened.has(place)
    }
}

// True if the account names each of the sources exactly once, and nothing else, and every line of
// it is true.
pub spec fn Operation.has_full_account(self, tree: Tree) -> Bool {
  (every place: TreePath { @account.times_named(place) == Int(@ledger.is_owed(place)) })
    and every line in @account.lines() { @ledger.is_true(line, tree) }
}

// True if it has changed only what its order holds, and has taken away no file but those that its
// account tells of.
pub spec fn Operation.follows(self, earlier: Operation, before: Tree, tree: Tree) -> Bool {
  identical(@consent, earlier.consent)
    and identical(@ledger.found, earlier.ledger.found)
    and identical(@ledger.order, earlier.ledger.order)
    and earlier.ledger.allows(earlier.account.by_path, before, @account.by_path, tree)
}

// True if it fits the same trees as the earlier one did.
pub spec fn Operation.has_books_of(self, earlier: Operation) -> Bool {
  identical(@ledger, earlier.ledger)
    and identical(@account.by_path, earlier.account.by_path)
    and @in_hand == earlier.in_hand
    and @underway == earlier.underway
    and @ending == earlier.ending
    and @stage == earlier.stage
    and @names_reached == earlier.names_reached
    and identical(@walk, earlier.walk)
}

pub fn Operation.has_opened_folders(self) -> Bool { not @opened.is_empty() }

pub fn Operation.visit_tables(edit self, edit visitor: Visitor) {
  claim @has_books_of(old self)

  @jobs.visit(edit visitor)
  @clashes.visit(edit visitor)
  @opened.visit(edit visitor)
}

pub fn Operation.new(order: Frozen<Order>, tree: ProofOnly<Tree>) -> Operation {
  claim not result.has_started() and not result.is_stopped()
  claim identical(result.ledger.order, order.value) and result.fits(tree)

  Operation { order, ledger: proof_only(Ledger { order: order.value, found: tree }) }
}

// Counts the work, and changes nothing yet. One that has been stopped gets no jobs, so it takes no
// memory for each of the order's names.
pub fn Operation.start(edit self, tree: Tree, budget: Int) {
  proved require @fits(tree) and not @has_started()
  claim @is_new(tree) and @fits(tree) and @has_started() and @ending == old @ending

  @total = count(@order, tree, budget)
  @ledger = proof_only(Ledger { ..@ledger, found: tree })
  @stage = :sweeping
  proof ledger.sweeping_everything(@as_sweep(), @account.by_path)
  if not @is_stopped() and has_destination(@order, tree) { @queue_sources(tree) }
}

// Gives it a job for each of the order's names that's there.
fn Operation.queue_sources(edit self, tree: Tree) {
  proved require @is_new(tree) and @has_done_nothing() and @has_started()
  proved require not @is_stopped() and has_destination(@order, tree)
  claim @is_new(tree) and @fits(tree) and not @is_stopped()

  order = copy @order
  into = order.action.destination() else panic("a discard has no jobs")
  @names_reached = order.names.size
  @stage = :doing_jobs
  for name in order.names {
    invariant @is_new(tree) and @stage is :doing_jobs and identical(@ledger.order, order.value)
    invariant @ledger.has_counted(@account.by_path, _rest)

    source = order.from.join(name)
    if tree.has(source) {
      @add_last(Placement { source, target: into.join(name) })
    } else {
      @account.add_missing(source, order.batch)
    }
  }

  proof ledger.starting(@ledger, @account.by_path)
}

// True if it has done nothing yet. It inherits nobody's "apply to all".
pub spec fn Operation.is_new(self, tree: Tree) -> Bool {
  @standing.is_empty()
    and @consent.is_empty()
    and identical(@ledger.found, tree)
    and @in_hand is none
    and @underway is none
    and @opened.items.size == 0
}

// For one that was stopped while it waited. Returns it with its whole account, if that fits in
// `budget` bytes.
pub fn Operation.with_whole_account(self, tree: Tree, budget: Int) -> Operation? {
  proved require @fits(tree) and @is_stopped() and not @has_started()
  claim if result is some(operation) {
    operation.has_full_account(tree) and identical(operation.ledger.order, @ledger.order)
  }

  if budget <= 0 { return none }

  var operation = copy self
  operation.start(tree, budget)
  while operation.has_places_left() {
    if operation.account.unsent_bytes >= budget { return none }
    operation.leave_place(tree, budget)
  }

  proof account_is_true(operation, tree)
  operation
}

fn has_destination(order: Order, tree: Tree) -> Bool {
  order.is_trash() or (order.action.destination() is some(into) and tree.get(into) is some(:folder))
}

fn count(order: Order, tree: Tree, budget: Int) -> Tally {
  var total = Tally {}
  for name in order.names {
    var walk = Walk.through(order.from.join(name))
    while not walk.is_over() {
      if tree.get(walk.next(tree, budget)) is some(entry) { total = total.plus(entry.tally()) }
    }
  }

  total
}

pub fn Operation.has_started(self) -> Bool { @stage is not :waiting }

pub fn Operation.is_finished(self) -> Bool {
  @stage is :sweeping and not @has_places_left() and not @has_opened_folders()
}

pub fn Operation.is_stopped(self) -> Bool { @ending is not :finished }

// True if it will add nothing more to the tree, so that aborting it would save no memory.
pub fn Operation.only_sweeps(self) -> Bool {
  @order.action is :discard or @is_stopped() or @stage is :sweeping
}

// True if it can go on as soon as its window has read, without waiting for the next tick.
pub fn Operation.can_sweep(self) -> Bool {
  @stage is :sweeping and (@discards_left > 0 or not @is_discarding())
}

fn Operation.has_queued_sources(self) -> Bool { not (@jobs.is_empty() and @clashes.is_empty()) }

// The part of the total that's been dealt with, whatever the outcome.
pub fn Operation.handled(self) -> Tally {
  @account.covered.plus(Tally { bytes: @underway?.transfer.bytes_copied else 0 })
}

// Returns the account's new lines, which the caller has to send.
pub fn Operation.take_lines(edit self) -> List<Line> {
  claim identical(result, old @account.unsent) and @account.unsent.is_empty()
  claim @has_books_of(old self) and identical(@account.lines(), (old @account).lines())

  @account.take_unsent()
}

// Does the next part of the work, copying at most `byte_limit` bytes. It takes up nothing new once
// its unsent lines fill `budget` bytes. A sweep may then go on with more steps in the same tick.
pub fn Operation.step(
  edit self,
  edit tree: Tree,
  byte_limit: Size,
  budget: Int,
  is_new_tick: Bool = true,
) {
  proved require @fits(tree) and @has_started()
  claim @fits(tree) and @follows(old self, old tree, tree)

  // **No file is taken away** but by a move or a discard that the account tells of, or from under a
  // target that the window said to replace.
  claim every place: TreePath {
    if (old tree).file_at(place) is some(file) and tree.get(place) != file {
      @has_taken(place, file, tree) or (@has_overwritten(place) and (old self).may_overwrite(place))
    }
  }

  // **The account** is true at every step, so a moved file has arrived. At the end it's whole.
  claim every line in @account.lines() { @ledger.is_true(line, tree) }
  claim if @is_finished() { @has_full_account(tree) }

  // **After a cancel or an abort,** no step adds, changes or removes a file.
  claim if (old self).is_stopped() { has_same_files(tree, old tree) }

  if is_new_tick { @discards_left = max_discards_per_tick }
  if @stage is :doing_jobs { @do_jobs(edit tree, byte_limit, budget) }
  if @underway is none and not @has_queued_sources() { @begin_sweep(proof_only(tree)) }
  if @stage is :sweeping { @sweep(edit tree, budget) }
  proof {
    account_is_true(self, tree)
    losses_are_explained(self, old self, old tree, tree)
  }
}

// True if the file was one of its sources, and has been discarded, or is whole at its target.
pub spec fn Operation.has_taken(self, place: TreePath, file: Entry, tree: Tree) -> Bool {
  @ledger.order.has_in_sources(place) and match @ledger.order.action {
    :copy_into(_) => false
    :move_into(into) | :trash_into(into) => @account.by_path.get(place)?.target is some(arrival)
      and arrival.is_in(into)
      and tree.get(arrival) == file
    :discard => true
  }
}

// True if the account has a replacement of this place or a folder above it, which had consent.
pub spec fn Operation.has_overwritten(self, place: TreePath) -> Bool {
  any source: TreePath {
    @account.by_path.get(source) is some(line)
      and line.choice is some(:replace)
      and line.target is some(target)
      and place.is_in(target)
      and @consent.covers(@ledger.found, source, target)
  }
}

// True if the window has already said that this place, or a folder above it, may be replaced.
pub spec fn Operation.may_overwrite(self, place: TreePath) -> Bool {
  any target: TreePath {
    place.is_in(target) and any source: TreePath { @consent.covers(@ledger.found, source, target) }
  }
}

// Stops for good. What's done stays done, and the rest stays as it was. Its later steps only finish
// the account, and remove the folders that it has emptied.
pub fn Operation.stop(edit self, edit tree: Tree, ending: Ending) {
  proved require @fits(tree) and ending is not :finished
  claim @is_stopped() and @fits(tree) and @follows(old self, old tree, tree)
  claim every place: TreePath { tree.get(place) == (old tree).get(place) }

  if @has_started() { @begin_sweep(proof_only(tree)) }
  if @underway.take() is some(Underway { transfer, .. }) {
    @walk_job(proof_only(tree), transfer.source)
    spec stopped = self
    tree.abandon(transfer)
    proof still_fits(stopped, old tree, tree)
  }

  if not @is_stopped() { @ending = ending }
}

// Stops, and closes the next `budget` bytes' worth of opened folders, with nobody to tell. Once
// there are none, the tree is as a cancel would leave it.
pub fn Operation.abandon(edit self, edit tree: Tree, budget: Int) {
  proved require @fits(tree) and @has_started()
  claim @fits(tree) and has_same_files(tree, old tree) and @follows(old self, old tree, tree)

  @stop(edit tree, :canceled)
  while @has_opened_folders() and @account.unsent_bytes < budget {
    invariant has_same_files(tree, old tree) and @follows(old self, old tree, tree)

    @close_folder(edit tree)
  }

  _ = @take_lines()
}

pub spec fn has_same_files(now: Tree, before: Tree) -> Bool {
  every place: TreePath { now.file_at(place) == before.file_at(place) }
}

// ## Questions

// Questions are numbered from 1, so that a repeated answer can't be taken for the next one's.
pub data Question { number: Int, clash: Clash, choices: List<Choice> }

pub fn Operation.question(self) -> Question? {
  // It describes both sides as they were found.
  claim if result is some(question) { describes(@ledger.found, question.clash) }

  // A trash asks nothing.
  claim if @order.is_trash() { result is none }

  if @stage is not :doing_jobs { return none }
  clash = try @clashes.first()
  choices = Choice.all.filter(choice => clash.offers(@order, choice))
  Question { number: @questions_answered + 1, clash, choices }
}

pub fn Operation.answer(edit self, number: Int, choice: Choice, apply_to_all: Bool = false)
    fails Refusal {
  claim @has_books_of(old self)

  // The only consent that it gives is this answer's, to the question that's open.
  claim if succeeds {
    (old @clashes.items).first() is some(clash)
      and number == old @questions_answered + 1
      and identical(@consent, (old @consent).after(clash, choice, apply_to_all))
  } else {
    identical(self, old self)
  }

  question = @question() else fail Refusal.no_such_question
  if number != question.number { fail Refusal.no_such_question }
  if not question.choices.has(choice) { fail Refusal.not_offered }

  @questions_answered += 1
  @consent = proof_only(@consent.after(question.clash, choice, apply_to_all))
  @clashes.pop_front()
  if apply_to_all {
    @standing.add(question.clash, choice)
    settle_waiting(edit @clashes, edit @jobs, @standing, @order)
  }

  @jobs.push_front(settled(question.clash, choice))
}

// Turns the clashes that a standing answer covers into jobs.
fn settle_waiting(
  edit clashes: Sequence<Clash>,
  edit jobs: Sequence<Placement>,
  standing: StandingAnswers,
  order: Order,
) {
  claim every source: TreePath {
    times_queued(jobs.items, clashes.items, source)
      == times_queued(old jobs.items, old clashes.items, source)
  }

  claim every clash in clashes.items { (old clashes.items).has(clash) }
  claim every job in jobs.items {
    (old jobs.items).has(job) or job.settles_one_of(old clashes.items, standing, order)
  }

  var waiting = replace(edit clashes, Sequence())
  while waiting.pop_front() is some(clash) {
    invariant every source: TreePath {
      times_queued(jobs.items, clashes.items + waiting.items, source)
        == times_queued(old jobs.items, old clashes.items, source)
    }

    invariant every each in clashes.items + waiting.items { (old clashes.items).has(each) }
    invariant every job in jobs.items {
      (old jobs.items).has(job) or job.settles_one_of(old clashes.items, standing, order)
    }

    match standing.choice_for(order, clash) {
      some(choice) => jobs.push_front(settled(clash, choice))
      none => clashes.push_back(clash)
    }
  }
}

fn settled(clash: Clash, choice: Choice) -> Placement {
  Placement { source: clash.source, target: clash.target, choice }
}

// ## Jobs

fn Operation.do_jobs(edit self, edit tree: Tree, byte_limit: Size, budget: Int) {
  proved require @fits(tree) and @stage is :doing_jobs
  claim @fits(tree) and @follows(old self, old tree, tree)

  var bytes_left = byte_limit
  for _ in 0..max_jobs_per_step {
    invariant @fits(tree) and @follows(old self, old tree, tree)

    if @underway is none {
      if @account.unsent_bytes >= budget { break }
      job = @take_job() else break
      @do_job(edit tree, job)
    }

    edit underway = @underway else continue
    bytes_left -= underway.transfer.advance(bytes_left)
    if not underway.transfer.is_complete() { break }
    @finish_transfer(edit tree)
  }
}

fn Operation.add_last(edit self, take job: Placement) {
  proved require not @ledger.pending.has(job.source) and job.is_fresh(@order)
  claim @has_queued(old self, old job)

  @ledger = proof_only(@ledger.with_job(job.source, job.target))
  @jobs.push_back(job)
}

fn Operation.add_first(edit self, take job: Placement) {
  proved require not @ledger.pending.has(job.source) and job.is_fresh(@order)
  claim @has_queued(old self, old job)

  @ledger = proof_only(@ledger.with_job(job.source, job.target))
  @jobs.push_front(job)
}

fn Operation.take_job(edit self) -> Placement? {
  proved require @in_hand is none
  claim identical(self, Operation { ..old self, jobs: @jobs, in_hand: @in_hand })
  claim match result {
    some(job) => @in_hand == job.source and job.is_queued_in(@ledger) and @may_do(job)
    none => @in_hand is none and @jobs.items.size == 0
  }

  job = try @jobs.pop_front()
  @in_hand = proof_only(job.source)
  job
}

// Takes a job, or else a clash.
fn Operation.take_any_source(edit self) -> TreePath? {
  proved require @in_hand is none
  claim identical(self, Operation { ..old self, jobs: @jobs, clashes: @clashes, in_hand: @in_hand })
  claim @in_hand == result and (result is not none or @ledger.is_idle())

  if @take_job() is some(job) { return job.source }
  clash = try @clashes.pop_front()
  @in_hand = proof_only(clash.source)
  clash.source
}

fn Operation.do_job(edit self, edit tree: Tree, job: Placement) {
  proved require @is_at(job.source, tree) and job.is_queued_in(@ledger) and @may_do(job)
  claim @fits(tree) and @follows(old self, old tree, tree)

  @place(edit tree, job) catch reason { @leave(tree, failure(job.source, reason, @order.batch)) }
}

fn Operation.place(edit self, edit tree: Tree, placement: Placement) fails Refusal {
  proved require @is_at(placement.source, tree)
    and placement.is_queued_in(@ledger)
    and @may_do(placement)
  claim @follows(old self, old tree, tree)
  claim if succeeds { @fits(tree) } else { @is_at(placement.source, tree) }

  Placement { source, target, choice } = placement
  proof ledger.pending_is_untouched(@ledger, @account.by_path, tree, source)
  match choice {
    none if @order.is_trash() => @begin_transfer(edit tree, placement)
    none => match tree.get(target) {
      none => @place_at_free_name(edit tree, placement)
      some(existing) =>
        @settle_or_ask(Clash { source, target, incoming: tree.at(source), existing })
    }
    some(:skip) =>
      @leave(tree, Line { path: source, outcome: :skipped, choice, batch: @order.batch })
    // A folder goes as a whole here, so that the old one stays until all of the new one has
    // arrived.
    some(:replace) => @begin_transfer(edit tree, placement)
    some(:merge) => {
      if tree.at(target) is not :folder { panic("the folder to merge into has gone") }
      @open_folder(tree, placement, proof_only(tree))
    }
    some(:keep_both) => @place_at_free_name(edit tree, @keep_both(tree, placement))
  }
}

fn Operation.settle_or_ask(edit self, take clash: Clash) {
  proved require @in_hand == clash.source and @underway is none and clash_is_in(@ledger, clash)
  claim @in_hand is none and @underway is none
  claim identical(@ledger, old @ledger) and identical(@account, old @account)

  @in_hand = proof_only(none)
  match @standing.choice_for(@order, clash) {
    some(choice) => @jobs.push_front(settled(clash, choice))
    none => @clashes.push_back(clash)
  }
}

fn Operation.place_at_free_name(edit self, edit tree: Tree, placement: Placement) fails Refusal {
  proved require placement.choice is not some(:replace) and not @order.is_trash()
  proved require @is_at(placement.source, tree) and placement.is_in(@ledger)
  claim @follows(old self, old tree, tree)
  claim if succeeds { @fits(tree) } else { @is_at(placement.source, tree) }

  Placement { source, target, .. } = placement
  if tree.at(source) is :folder and not is_move_within_volume(source, target, @order.is_move()) {
    tree.create(target, :folder)
    @open_folder(tree, placement, proof_only(old tree))
  } else {
    @begin_transfer(edit tree, placement)
  }
}

// Finds the first numbered name that isn't taken, and that another source won't need.
fn Operation.keep_both(edit self, tree: Tree, placement: Placement) -> Placement fails Refusal {
  proved require @is_at(placement.source, tree)
    and placement.is_in(@ledger)
    and placement.choice is some(:keep_both)
  claim @is_at(placement.source, tree) and identical(@account, old @account)
  claim if succeeds {
    result.source == placement.source
      and result.choice == placement.choice
      and result.is_in(@ledger)
  }

  Placement { source, target, .. } = placement
  var number = 2
  loop {
    name = numbered_name(source.name(), tree.at(source).kind(), number) else fail Refusal.too_long
    candidate = target.parent().join(name)
    rival = source.parent().join(name)
    if not tree.has(candidate) and not (tree.has(rival) and @order.selects(rival)) {
      proof ledger.keeping_both(@ledger, @account.by_path, tree, source, candidate, rival)
      @ledger = proof_only(@ledger.with_job(source, candidate))
      return Placement { ..placement, target: candidate }
    }

    number += 1
  }
}

// Turns a folder's contents into jobs, now that there's a folder at its target. `before` is the
// tree without that folder, if it has just been made.
fn Operation.open_folder(edit self, tree: Tree, folder: Placement, before: ProofOnly<Tree>) {
  proved require @is_at(folder.source, before)
    and folder.is_in(@ledger)
    and folder.choice is not some(:replace)
  proved require @ledger.is_ready_to_open(before, tree, folder.target)
  claim @fits(tree) and @follows(old self, before, tree)

  Placement { source, target, choice } = folder
  proof ledger.pending_is_untouched(@ledger, @account.by_path, before, source)
  children = tree.contents(source)
  @cross_off(source)
  if @order.is_move() {
    @ledger = proof_only(Ledger { ..@ledger, opened: @ledger.opened.with_key(source) })
    @opened.push_front(folder)
  } else {
    @account.add(:folder, Line { path: source, outcome: :copied, target, choice, batch: none })
  }

  @add_children(folder, children)
  proof ledger.opening(
    (old self).ledger,
    (old @account).by_path,
    before,
    @ledger,
    @account.by_path,
    tree,
    source,
    target,
    children,
  )
}

fn Operation.add_children(edit self, folder: Placement, children: [TreePath]) {
  proved require @order.action is not :discard
  proved require every child in children {
    child.is_child_of(folder.source) and not @ledger.pending.has(child)
  }

  proved require every j in 0..children.size {
    every i in 0..j { children[i] != children[j] }
  }

  claim @has_only_queued(old self)
  claim @ledger.has_jobs_for(children, (old self).ledger, folder.source, folder.target)

  for done, child in reverse children {
    invariant @ledger.has_jobs_for(
      children[done..],
      (old self).ledger,
      folder.source,
      folder.target,
    )

    @add_first(folder.for_child(child))
  }
}

fn Placement.for_child(self, child: TreePath) -> Placement {
  proved require child.is_child_of(@source)
  claim result.source == child and result.target.is_image(child, @source, @target)
  claim result.target.has_name_of(child) and result.choice is none

  Placement { source: child, target: child.rebase(@source, @target) }
}

fn Operation.begin_transfer(edit self, edit tree: Tree, placement: Placement) fails Refusal {
  proved require @may_do(placement)
  proved require @is_at(placement.source, tree) and placement.is_in(@ledger)
  claim @follows(old self, old tree, tree)
  claim if succeeds { @fits(tree) } else { @is_at(placement.source, tree) }

  Placement { source, target, choice } = placement
  transfer = tree.begin(source, target, @order.is_move(), may_replace: choice is some(:replace))
  @underway = Underway { transfer, choice }
}

fn Operation.finish_transfer(edit self, edit tree: Tree) {
  proved require @fits(tree) and @underway is some(underway) and underway.transfer.is_complete()
  claim @fits(tree) and @follows(old self, old tree, tree)

  Underway { transfer, choice } = @underway.take() else panic("there's no transfer")
  outcome = outcome_on_arrival(@order)
  line = Line {
    path: transfer.source,
    outcome,
    target: transfer.target,
    choice,
    batch: @order.batch,
  }

  @account.add_all(tree, line)
  tree.finish(transfer)
  proof ledger.transferring(
    @ledger,
    (old @account).by_path,
    old tree,
    @account.by_path,
    tree,
    line,
    transfer.target,
  )
  @cross_off(line.path)
}

// ## The account

// Accounts for the source in hand, and all below it, which stay where they are.
fn Operation.leave(edit self, tree: Tree, line: Line) {
  proved require @is_at(line.path, tree)
    and line.outcome is :skipped | :failed
    and line.target is none
  claim @fits(tree) and @follows(old self, tree, tree)

  proof ledger.pending_is_untouched(@ledger, @account.by_path, tree, line.path)
  @account.add_all(tree, line)
  proof ledger.leaving(@ledger, (old @account).by_path, @account.by_path, tree, line)
  @cross_off(line.path)
}

fn outcome_on_arrival(order: Order) -> Outcome {
  match order.action {
    :copy_into(_) => :copied
    :move_into(_) => if order.from.is_trashed() { :restored } else { :moved }
    :trash_into(_) => :trashed
    :discard => panic("a discard has nowhere to arrive")
  }
}

fn failure(source: TreePath, reason: Refusal, batch: Frozen<Batch>?) -> Line {
  Line { path: source, outcome: :failed, reason, batch }
}

// Takes the source in hand off the ledger. This compiles to nothing.
fn Operation.cross_off(edit self, source: TreePath) {
  proved require @in_hand == source and @underway is none
  claim @in_hand is none and identical(@ledger, (old @ledger).without_job(source))
  claim identical(self, Operation { ..old self, ledger: @ledger, in_hand: @in_hand })

  @ledger = proof_only(@ledger.without_job(source))
  @in_hand = proof_only(none)
}
