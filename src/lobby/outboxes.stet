// What each client has yet to be sent, so that no change waits for a slow reader.
part of lobby

const max_outbox_size = 128 << 10  // A client that falls further behind is disconnected.

pub const output_added = tasks.Notify.new()

// If `is_last` is set, the client's connection ends after this text.
pub data Outbox { text: Text = "", is_last: Bool = false }

pub fn Lobby.has_output(self, id: ClientId) -> Bool { not @clients.at(id).outbox.text.is_empty() }

pub fn Lobby.take_outbox(edit self, id: ClientId) -> Outbox {
  replace(edit @clients.at_to_edit(id).outbox, Outbox {})
}

pub fn Lobby.tell(edit self, edit tx: Tx, id: ClientId, text: Str) {
  edit outbox = @clients.at_to_edit(id).outbox
  if outbox.is_last { return }
  outbox.is_last = outbox.text.size + text.size > max_outbox_size
  outbox.text.add(if outbox.is_last { "You fell too far behind. Goodbye.\n" } else { text })
  tx.wake_all(output_added.derive(id))
}

fn Lobby.tell_room(edit self, edit tx: Tx, room: Name, text: Str) {
  for id in @rooms.at(room).members.filter_map(member => member.client()) {
    @tell(edit tx, id, text)
  }
}
