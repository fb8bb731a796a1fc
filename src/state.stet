// The stored data, and the rules that every change to it has to follow.
part checked_rules

import error
import server/saved_state { Tx }
import server/store
import ./halt_rules
import ./history { History }
import ./machine { Machine }
import ./pair { Pair, PairKey }
import ./pairing_rules
import ./recall_rules
import ./trial { Trial }

pub type State {
  pub machines: store.Table<Text, Machine, store.InMemory, MachineIndexes> = store.Table(),
  pub history: History = History(),

  // A trial may have thousands of groups, so code that runs for each pair uses `read`, not `get`.
  pub trials: store.Table<Text, Trial, store.InMemory, TrialIndexes> = store.Table(),
  pub pairs: store.Table<PairKey, Pair, store.InMemory, PairIndexes> = store.Table(),
}

pub State is store.Tables

pub const database = saved_state.Database<State>.new()

pub data MachineIndexes { key_hash: store.Index<Text> }

MachineIndexes is store.Indexes<Text, Machine> {
  fn add_keys(edit self, _name: Text, machine: Machine) { @key_hash.add_unique(machine.key_hash) }
}

pub fn State.machine_with_key(self, key_hash: Str) -> Text? {
  (name, _) = try @machines.find(it => it.key_hash, key_hash)
  name
}

pub data TrialIndexes { next_step: store.Due }

TrialIndexes is store.Indexes<Text, Trial> {
  fn add_keys(edit self, _id: Text, trial: Trial) {
    if trial.status == :running { @next_step.add(trial.next_check() else trial.verdict_due()) }
  }
}

pub data PairIndexes { machine: store.Index<Text> }

// The key is unique, so the store refuses any change that puts a machine in two pairs.
PairIndexes is store.Indexes<PairKey, Pair> {
  fn add_keys(edit self, _key: PairKey, pair: Pair) {
    if not pair.is_open { return }
    if not pair.is_canary_retired() { @machine.add_unique(pair.canary) }
    if not pair.is_control_retired() { @machine.add_unique(pair.control) }
  }
}

pub fn State.pair_of(self, machine: Str) -> (PairKey, Pair)? {
  @pairs.find(it => it.machine, machine)
}

// Calls `f` on this pair's trial, without copying its groups.
pub inline fn State.with_trial_of<R: Owned>(self, key: PairKey, f: fn(Trial) -> R) -> R {
  @trials.read(key.0, f) else panic("a pair's trial is never removed")
}

pub spec fn State.is_unpaired(self, machine: Str) -> Bool {
  every key: PairKey {
    if @pairs.row(key) is some(pair) and pair.is_open { not pair.has(machine) }
  }
}

// Whether each of the trial's groups that has pairs is halted.
pub fn State.is_all_halted(self, id: Str, trial: Trial) -> Bool {
  trial.groups.all(group => group.is_halted() or @pairs.count_under((id, group.hardware)) == 0)
}

// Whether the machine may join a pair, and last reported just this.
pub fn State.is_free_as(self, name: Str, hardware: Str, workload: Str, build: Str) -> Bool {
  machine = @machines.get(name) else return false
  profile = machine.profile else return false
  @pair_of(name) is none
    and machine.recall is none
    and profile.hardware == hardware
    and profile.workload == workload
    and profile.build == build
}

pub State is saved_state.Stored {
  // A key may be revoked while a request that used it is still running.
  fn check_caller(self, user: saved_state.AppUser, _now: Moment) {
    key_hash = user.key_hash else return
    if @machine_with_key(key_hash) is none { fail error.new(401, code: "key_revoked") }
  }

  fn rules(before: State, after: State, edit tx: Tx) {
    // A new table won't compile until it's listed here.
    State { machines, history, trials: _, pairs: _ } = after

    keep_trial_rules(before, after, edit tx)
    keep_check_rules(before, after, edit tx)
    keep_pair_rules(before, after, edit tx)
    keep_machine_rules(before, after, edit tx)

    // These are only proved, and cost nothing at run time.
    if not tx.skips_proof {
      proved require if pairing_rules.has_one_pair_each(before) {
        pairing_rules.has_one_pair_each(after)
      }

      proved require if halt_rules.halts_whole_groups(before) {
        halt_rules.halts_whole_groups(after)
      }

      proved require pairing_rules.adds_pairs_with_their_trial(before, after)
      proved require recall_rules.recalls_all_that_failed(before, after, tx.now)
      proved require recall_rules.recalls_no_others(before, after)

      // So no minute of an enrolled machine can be taken a second time.
      proved require every name: Text {
        machines.row(name) is none or history.remembers(before.history, name)
      }
    }
  }
}
