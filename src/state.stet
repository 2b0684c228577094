// The stored data, and the rules that every change to it has to pass.
import server/saved_state { Tx }
import server/store
import ./joint { Joints }

pub data Figure { joints: Joints }

pub type State {
  pub figures: store.Table<Text, Figure> = store.Table(),  // by name
}

pub State is store.Tables

pub const database = saved_state.Database<State>.new()

pub State is saved_state.Stored {
  keeps_members = true

  fn rules(before: State, after: State, edit tx: Tx) {
    // A new table won't compile until it's listed here.
    State { figures } = after

    // Shows and tracks refer to a figure's joints by name and by position.
    same_joints = figures.all_changes(before.figures, (_, was, now) => {
      was is none or was.map(joint_names) == now.map(joint_names)
    })

    tx.guard_rule("a figure keeps its joints", same_joints)
  }
}

fn joint_names(figure: Figure) -> List<Text> { figure.joints.map(joint => joint.name) }
