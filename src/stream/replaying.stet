// Works out a seat's view from its stream.
part of stream

// Returns none if there's no such move.
pub fn Stream.view_after(self, move: Size) -> View? {
  // It could only panic by running out of handles, of which there are 2^63.
  claim never panics except [View.use_handles]

  // With the claim on Stream, the view has no face that the header says its seat couldn't have
  // seen.
  claim if succeeds and result is some(view) { has_only_sent_faces(view, @messages) }

  replay(@header.zones.size, try @messages_until(move))
}

spec fn has_only_sent_faces(view: View, messages: [Message]) -> Bool {
  every pile in view.piles {
    every card in pile {
      card.face is none or any message in messages { message.face == card.face }
    }
  }
}

fn replay(zone_count: Size, messages: [Message]) -> View {
  claim if succeeds { has_only_sent_faces(result, messages) }
  claim every session: Session, seat: Name {
    if session.play.zones.size == zone_count and are_messages(messages, session, seat) {
      succeeds and is_view(result, session, messages.size, seat)
    }
  }

  var view = View.new(zone_count)
  for at, message in messages {
    invariant every session: Session, seat: Name {
      if session.play.zones.size == zone_count and are_messages(messages, session, seat) {
        is_view(view, session, at, seat)
      }
    }

    view.apply(message.event, message.face)
  }

  view
}
