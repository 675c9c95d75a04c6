// Helpers that make rooms for other tests.

pub fn shared(ids: [Str], number: RoomNumber = "") -> Room {
  Room { number, is_private: false, guests: ids.map(id => Guest { id }) }
}

pub fn private(id: Str) -> Room { Room { ..shared([id]), is_private: true } }
