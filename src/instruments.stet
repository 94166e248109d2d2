// The ensemble's instruments, which only directors keep.
import server/backend { Staff, Tx }
import ./state { Instrument, State }

pub type Name = state.Name

pub data ListedInstrument { key id: Text, name: Name }

export query list(_: Staff, db: State) -> List<ListedInstrument> {
  db.instruments.all().map(row => ListedInstrument { id: row.key(), name: row.value().name })
}

export mutation add(_: Staff, edit db: State, edit tx: Tx, name: Name) {
  db.instruments.insert(tx.new_id(), Instrument { name })
}
