// The stored data, and the rules that every change to it has to follow.
import error
import server/saved_state { Tx }
import server/store
import ./history { History }
import ./machine { Machine }
import ./trial { Pair, PairKey, Trial }

pub type State {
  pub machines: store.Table<Text, Machine, store.InMemory, MachineIndexes> = store.Table(),
  pub history: History = History(),

  // A trial may have thousands of groups, so code that runs for each pair uses `read`, not `get`.
  pub trials: store.Table<Text, Trial, store.InMemory, TrialIndexes> = store.Table(),
  pub pairs: store.Table<PairKey, Pair, store.InMemory, PairIndexes> = store.Table(),
}

pub State is store.Tables

pub const database = saved_state.Database<State>.new()

pub data MachineIndexes { key_hash: store.Index<Text> }

MachineIndexes is store.Indexes<Text, Machine> {
  fn add_keys(edit self, _name: Text, machine: Machine) { @key_hash.add_unique(machine.key_hash) }
}

pub fn State.machine_with_key(self, key_hash: Str) -> Text? {
  (name, _) = try @machines.find(it => it.key_hash, key_hash)
  name
}

pub data TrialIndexes { verdict_due: store.Due }

TrialIndexes is store.Indexes<Text, Trial> {
  fn add_keys(edit self, _id: Text, trial: Trial) {
    if trial.status == :running { @verdict_due.add(trial.verdict_due()) }
  }
}

pub data PairIndexes { machine: store.Index<Text> }

// The key is unique, so the store refuses any change that puts a machine in two pairs.
PairIndexes is store.Indexes<PairKey, Pair> {
  fn add_keys(edit self, _key: PairKey, pair: Pair) {
    if not pair.is_open { return }
    @machine.add_unique(pair.canary)
    @machine.add_unique(pair.control)
  }
}

pub fn State.pair_of(self, machine: Str) -> (PairKey, Pair)? {
  @pairs.find(it => it.machine, machine)
}

pub State is saved_state.Stored {
  // A key may be revoked while a request that used it is still running.
  fn check_caller(self, user: saved_state.AppUser, _now: Moment) {
    key_hash = user.key_hash else return
    if @machine_with_key(key_hash) is none { fail error.new(401, code: "key_revoked") }
  }

  fn rules(before: State, after: State, edit tx: Tx) {
    // A new table won't compile until it's listed here.
    State { machines, history: _, trials, pairs } = after

    is_final = trials.all_changes(before.trials, (_, old_trial, new_trial) => {
      was = old_trial else return true
      was.status == :running and new_trial?.plan == was.plan
    })

    kept_final =
      tx.keeps_rule("a trial keeps its plan, and never changes once it has ended", is_final)
    proved require kept_final

    has_enough_pairs = trials.all_changes(before.trials, (_, old_trial, new_trial) => {
      trial = new_trial else return true
      old_trial?.groups == trial.groups
        or trial.groups.all(group => not group.passed_with_fewer_than(trial.plan.min_pairs))
    })

    kept_enough_pairs =
      tx.keeps_rule("a group with too few complete pairs never passes", has_enough_pairs)
    proved require kept_enough_pairs

    // Along with the claim on `instruction_for`, this holds each control on the old build.
    stay_together = pairs.all_changes(before.pairs, ((id, _, _), old_pair, new_pair) => {
      was = old_pair else return true
      pair = new_pair else return false
      was.is_open
        and pair.canary == was.canary
        and pair.control == was.control
        and (pair.is_open or trials.read(id, it => it.status) != :running)
    })

    kept_together = tx.keeps_rule(
      "a pair keeps its machines until its trial ends, and then never changes",
      stay_together,
    )
    proved require kept_together

    only_grows = pairs.all_changes(before.pairs, (_, old_pair, new_pair) => {
      was = old_pair else return true
      pair = new_pair else return true
      pair.workload == was.workload and pair.evidence.builds_on(was.evidence)
    })

    kept_evidence = tx.keeps_rule("a pair keeps its baseline, and loses no evidence", only_grows)
    proved require kept_evidence

    none_retired = machines.all_changes(before.machines, (name, _, machine) => {
      machine is not none or after.pair_of(name) is none
    })

    kept_machines = tx.keeps_rule("a paired machine is never retired", none_retired)
    proved require kept_machines
  }
}
