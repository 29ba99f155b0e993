// How a full or retiring node finds room for its results.
//
// It asks every peer at each retry, and at once when it retires or a new result overfills it. A
// peer with room makes an offer, and the node starts moves on the offers as they come. An offer
// reserves nothing, so a move may be turned down. Then the node asks its fallbacks again.
part of store

pub fn Store.retire(edit self, edit out: Outbox) {
  claim @is_retiring and fails == old @is_retiring

  if @is_retiring { fail Refusal.retiring(@node) }
  @is_retiring = true
  @seek_room(edit out)
}

pub fn Store.resume(edit self) {
  claim not @is_retiring and succeeds == old @is_retiring

  if not @is_retiring { fail Refusal.not_retiring(@node) }
  @is_retiring = false
}

pub fn Store.seek_room(edit self, edit out: Outbox) {
  @fallbacks.note_retry(is_moving: @leaving > 0)
  @note_room_asked_for()
  if @used > @capacity or @room_asked_for is not none { out.ask_for_room() }
}

// An offer that it passed over is too old to take, since its sender may have crashed or filled up.
fn Store.ask_fallbacks(edit self, edit out: Outbox) {
  @note_room_asked_for()
  if @excess() <= 0 { return }
  for peer in @fallbacks.take_peers(@node) {
    if not @departed.has(peer) { @send(peer, :need_room, edit out) }
  }
}

fn Store.note_room_asked_for(edit self) {
  @room_asked_for = if @is_retiring { @candidates.smallest_size() } else { none }
}

// How much it has yet to find room for.
fn Store.excess(self) -> Int {
  @used - @leaving - if @is_retiring { 0 } else { @capacity }
}

fn Store.would_take(self, size: Megabytes) -> Bool {
  not @is_retiring and @used + size <= @capacity
}

pub fn Store.on_need_room(self, from: Str, edit out: Outbox) {
  if @would_take(1) { @send(from, :has_room(@capacity - @used), edit out) }
}

// A retiring node only takes an offer that would hold its smallest idle result as of when it last
// asked, and none if it had no such result. So a result that has become idle since may have to wait
// for the next retry. `settle` relies on that when it skips a `need_room`.
fn Store.heeds_offer(self, room: Int) -> Bool {
  not @is_retiring or (@room_asked_for is some(size) and size <= room)
}

pub fn Store.on_has_room(edit self, from: Str, room: Int, edit out: Outbox) {
  proved require not @departed.has(from)
  claim @keeps_all(old self)
  claim @leaving - old @leaving <= max(room, 0)
  claim before Outbox.send(_, _, said) { said is not :request(_) | :declined(_) }

  if not @heeds_offer(room) { return }
  var room_left = room
  while @candidates.choose(@excess(), room_left) is some(candidate) {
    invariant every name, kept in old @results {
      kept.stage is :at_rest or @keeps_frozen(name, kept)
    }

    invariant @numbers_new_moves(old self) and @overlooks_no_more(old self)
    invariant @leaving - old @leaving == room - room_left and room_left >= min(room, 0)

    room_left -= candidate.size
    @fallbacks.note_sent(candidate.size)
    @begin_move(candidate.name, from, edit out)
  }

  @fallbacks.pass_over(from, room_left)
}

// The smallest offer that would start a move, if the node asked now. Only `settle` goes by this.
pub fn Store.smallest_useful_offer(self) -> Int? {
  if @excess() > 0 { @candidates.smallest_size() } else { none }
}

// Whether one of these nodes keeps a result from being idle, by a use or a move.
pub fn Store.is_held_up_by(self, nodes: Set<NodeName>) -> Bool {
  @results.any((_, kept) => {
    (kept.peer() is some(peer) and nodes.has(peer))
      or kept.ledger.entries.any((_, entry) => entry.is_using and nodes.has(entry.holder.node))
  })
}

// The peers whose offers a node passed over because it had just taken another.
type Fallbacks {
  peers: Set<NodeName> = Set(),
  smallest_sent: Int? = none,  // Of the results that it has sent on offers since its last retry.
}

fn Fallbacks.new() -> Fallbacks { Fallbacks {} }

fn Fallbacks.note_sent(edit self, size: Int) {
  @smallest_sent = min(size, @smallest_sent else size)
}

fn Fallbacks.pass_over(edit self, peer: Str, room: Int) {
  if @smallest_sent is some(size) and size <= room { @peers.add(peer) }
}

// The peers outlast a retry only while a move may still be turned down.
fn Fallbacks.note_retry(edit self, is_moving: Bool) {
  @smallest_sent = none
  if not is_moving { @peers.clear() }
}

// Offers come back in the order of asking. Each node has an order of its own, or else all those
// that lost one race for room would meet again in the next.
fn Fallbacks.take_peers(edit self, asker: Str) -> List<NodeName> {
  var peers = replace(edit @peers, Set()).keys(), rng = random.new(fnv.hash_64(asker.bytes))
  rng.shuffle(edit peers)
  peers
}
