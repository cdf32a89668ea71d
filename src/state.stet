// The stored data, and the rules that every change to it has to pass.
import server/saved_state { Tx }
import server/store
import ./train { Train }
import ./wagon { Wagon }

pub data TrainIndexes { timetable: store.Index<Moment> }

pub TrainIndexes is store.Indexes<Text, Train> {
  fn add_keys(edit self, _id: Text, train: Train) { @timetable.add(train.departs_at) }
}

pub type State {
  pub trains: store.Table<Text, Train, store.InMemory, TrainIndexes> = store.Table(),
}

pub State is store.Tables

pub const database = saved_state.Database<State>.new()

pub State is saved_state.Stored {
  keeps_members = true

  fn rules(before: State, after: State, edit tx: Tx) {
    State { trains } = after  // A new table won't compile until it's listed here.

    same_limits = trains.all_changes(before.trains, (_, was, now) => {
      was is not some(earlier)
        or (now is some(later) and empty_wagons(later) == empty_wagons(earlier))
    })

    tx.guard_rule("a train keeps the wagons and limits that were supplied", same_limits)
  }
}

fn empty_wagons(train: Train) -> List<Wagon> { train.wagons.map(it => it.emptied()) }
