// The stored data, and the rules that every change to it has to pass.
import server/saved_state { Tx }
import server/store

pub type Name = Text where 1 <= it.size <= 200

// The measurements for one wall. `engineer` is the member who created it, and `time_zone` is an
// IANA name, which says when its days and nights begin.
pub data Study { engineer: Text, name: Name, time_zone: Text }

pub data StudyIndexes { engineer: store.Index<Text> }

pub StudyIndexes is store.Indexes<Text, Study> {
  fn add_keys(edit self, _id: Text, study: Study) { @engineer.add(study.engineer) }
}

pub type State {
  pub studies: store.Table<Text, Study, store.InMemory, StudyIndexes> = store.Table(),
}

pub State is store.Tables

pub const database = saved_state.Database<State>.new()

pub State is saved_state.Stored {
  keeps_members = true

  fn rules(before: State, after: State, edit tx: Tx) {
    State { studies } = after  // A new table won't compile until it's listed here.

    by_engineer = studies.all_old_rows(before.studies, study => study.engineer == tx.user_id)
      and studies.all_new_values(before.studies, study => study.engineer, id => id == tx.user_id)
    tx.guard_rule("only its engineer changes a study", by_engineer)

    tx.guard_rule(
      "an engineer has at most 200 studies",
      studies.count_by(it => it.engineer, tx.user_id) <= 200,
      message: "You have too many studies.",
    )
  }
}
